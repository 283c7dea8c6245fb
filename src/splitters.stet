// The keys that a pass counts, called *splitters*.
//
// Thousands are counted at once, so long ones would fill the memory. A *long* splitter holds only
// its first bytes, and the rest is read from the input when a comparison gets that far.
import io
import ./dataset { Dataset }
import ./sort_keys { Part, SortKey }

// How many of a long splitter's bytes are held.
pub const head_bytes = 2048

// Two splitters are compared this many bytes at a time.
const piece_bytes = 32 * 1024

// Its bytes are `head`, and then `rest_bytes` more. A plain key has those at `rest_offset` in the
// input, and a long sort key has a `layout` to make them from.
pub data Splitter {
  head: List<u8>,
  rest_offset: Size = 0,
  rest_bytes: Size = 0,
  layout: Frozen<Layout>? = none,
}

// The parts refer to the input. The outline has the fields that the head may not reach.
pub data Layout { parts: List<Part>, outline: List<u8> }

pub fn held(take key: List<u8>) -> Splitter { Splitter { head: key } }

// A splitter for all of the key that's at this offset in the input.
pub fn stored(key: [u8], offset: Size) -> Splitter {
  if key.size <= head_bytes { return held(key) }
  Splitter {
    head: key[..head_bytes],
    rest_offset: offset + head_bytes,
    rest_bytes: key.size - head_bytes,
  }
}

// A splitter for all of the sort key of the line that's at this offset in the input.
pub fn of_sort_key(key: SortKey, offset: Size) -> Splitter {
  head = key.read(0, head_bytes)
  if key.size() <= head_bytes { return held(head) }

  parts = key.parts.map(part => Part { ..part, start: offset + part.start, end: offset + part.end })
  layout = Frozen.of(Layout { parts, outline: key.outline() })
  Splitter { head, rest_bytes: key.size() - head_bytes, layout }
}

pub fn Splitter.is_long(self) -> Bool { @rest_bytes > 0 }

// It has at least the first `sort_keys.outline_bytes` of each field.
pub fn Splitter.outline(self) -> [u8] {
  if @layout is some(layout) { layout.outline } else { @head }
}

// Returns `size` of its bytes from `from` on, or as many as it has.
pub fn Splitter.read(self, data: Dataset, from: Size, size: Size) -> List<u8> {
  end = min(from + size, @head.size + @rest_bytes)
  var bytes = copy @head[min(from, @head.size)..min(end, @head.size)]
  first = max(from, @head.size)
  if first < end and @layout is some(layout) {
    bytes.extend(
      sort_keys.piece_of(
        layout.parts,
        first,
        end - first,
        (at, edit into) => data.read(at, edit into),
      )
    )
  } else if first < end {
    in_head = bytes.size
    bytes.grow_by(end - first, 0)
    data.read(@rest_offset + first - @head.size, edit bytes[in_head..])
  }

  bytes
}

pub fn Splitter.is_before(self, other: Splitter, data: Dataset) -> Bool {
  if not @is_long() and not other.is_long() { return @head < other.head }
  Difference { ours, theirs, .. } = @difference(other, data)
  ours < theirs
}

// Where two keys first differ, and their bytes there. A key that has ended has `ended`.
data Difference { depth: Size, ours: Int, theirs: Int }

const ended = -1

fn byte_at(key: [u8], depth: Size) -> Int {
  if depth < key.size { Int(key[depth]) } else { ended }
}

fn sort_key_byte_at(key: SortKey, depth: Size) -> Int {
  if key.get(depth) is some(byte) { Int(byte) } else { ended }
}

fn Splitter.difference(self, other: Splitter, data: Dataset) -> Difference {
  @difference_by(data, (from, size) => other.read(data, from, size))
}

fn Splitter.difference_by(
  self,
  data: Dataset,
  read_other: fn(Size, Size) -> List<u8> fails io.Error,
) -> Difference {
  var depth: Size = 0, size: Size = head_bytes
  loop {
    (ours, theirs) = (@read(data, depth, size), read_other(depth, size))
    if ours != theirs or ours.size < size {
      same = ours.common_prefix(theirs).size
      return Difference {
        depth: depth + same,
        ours: byte_at(ours, same),
        theirs: byte_at(theirs, same),
      }
    }

    depth += size
    size = min(2 * size, piece_bytes)
  }
}

// Puts them in order, without repeats.
pub fn sorted(take splitters: List<Splitter>, data: Dataset) -> List<Splitter> {
  splitters.sort_with((a, b) => a.is_before(b, data))
  var distinct = List<Splitter>()
  for splitter in take splitters {
    if distinct.last() is some(last) and not last.is_before(splitter, data) { continue }
    distinct.push(splitter)
  }

  distinct
}

pub fn has_head(in_order: [Splitter], head: [u8]) -> Bool {
  in_order.get(in_order.partition_point(other => other.head.less(head))) is some(found)
    and found.head[..] == head
}

// Finds a key's slot among the long splitters, and reads just one of them to do so. It's a tree of
// the places where neighbors first differ, with the earliest at its root.
pub type LongIndex { splitters: List<Splitter>, partings: List<Parting>, root: Size? }

// Parting i is between splitters i and i + 1, and the second of them has `byte` at `depth`.
data Parting { depth: Size, byte: Int, below: Size?, above: Size? = none }

// It takes the long ones of these sorted, distinct splitters.
pub fn LongIndex.new(all: [Splitter], data: Dataset) -> LongIndex {
  claim if succeeds {
    result.is_empty() == all.all(splitter => not splitter.is_long())
  }

  splitters = all.filter(splitter => splitter.is_long())
  var partings = List<Parting>(), right_edge = List<Size>()
  for i in 1..splitters.size {
    Difference { depth, theirs, .. } = splitters[i - 1].difference(splitters[i], data)
    var below: Size? = none
    while right_edge.last() is some(node)
        and rank(partings[node].depth, node) > rank(depth, i - 1) {
      below = right_edge.pop()
    }

    if right_edge.last() is some(parent) { partings[parent].above = partings.size }
    right_edge.push(partings.size)
    partings.push(Parting { depth, byte: theirs, below })
  }

  LongIndex { splitters, partings, root: right_edge.first() }
}

// The parting with the lower rank is nearer the root. Up to 256 in a row may have one depth, and
// would make a chain if they went by their numbers. Reversing the bits spreads them out.
fn rank(depth: Size, number: Size) -> (Size, u64) { (depth, u64(number).reverse_bits()) }

pub fn LongIndex.is_empty(self) -> Bool { @splitters.is_empty() }

pub fn LongIndex.slot_of(self, key: [u8], data: Dataset) -> Size {
  require not @is_empty()

  alike = @splitters[@most_alike(key.size, at => byte_at(key, at)).0]
  bytes = if key.starts_with(alike.head) { alike.read(data, 0, key.size + 1) } else { alike.head }

  // The key is on the same side of all of the splitters that go on like this one.
  depth = key.common_prefix(bytes).size
  (first, end) = @most_alike(depth, at => byte_at(key, at))
  slot_beside(first, end, byte_at(key, depth), byte_at(bytes, depth))
}

// The same for a sort key that's too long to make whole.
pub fn LongIndex.slot_of_long(self, key: SortKey, data: Dataset) -> Size {
  require not @is_empty()

  alike = @splitters[@most_alike(key.size(), at => sort_key_byte_at(key, at)).0]
  Difference { depth, ours: in_splitter, theirs: in_key } =
    alike.difference_by(data, (from, size) => key.read(from, size))
  (first, end) = @most_alike(depth, at => sort_key_byte_at(key, at))
  slot_beside(first, end, in_key, in_splitter)
}

// The slot of a key that has the byte `ours` where the splitters first..end have `theirs`.
fn slot_beside(first: Size, end: Size, ours: Int, theirs: Int) -> Size {
  if ours < theirs { 2 * first } else if ours == theirs { 2 * first + 1 } else { 2 * end }
}

// Follows the key's bytes as far as the one at `depth`. The splitters first..end that are left are
// all the same that far, and no other shares more of those bytes with the key.
//
// So a short key takes few steps, however deep the tree is.
inline fn LongIndex.most_alike(self, depth: Size, key_byte: fn(Size) -> Int) -> (Size, Size) {
  var next = @root, first: Size = 0, end: Size = @splitters.size
  while next is some(node) and @partings[node].depth <= depth {
    parting = @partings[node]
    if key_byte(parting.depth) >= parting.byte {
      (next, first) = (parting.above, node + 1)
    } else {
      (next, end) = (parting.below, node + 1)
    }
  }

  (first, end)
}
