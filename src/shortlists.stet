// A later round only needs the records of the gaps in which a boundary missed. So a counting pass
// copies those of the likely gaps to a temporary file, a *shortlist*, for the next pass to read.
//
// The first pass can only guess at them. It starts with every gap, and drops each as the counts so
// far put it too far from any target. A wrong guess only costs time: a shortlist isn't used unless
// it has every record of every missed gap.
import io
import ./boundaries { Goal, Span }
import ./columns { Column, max_batch }
import ./dataset { Dataset }
import ./passes { Batch }

// With more than one in this many of a pass's bytes, a shortlist costs more than it saves.
const least_saving = 3

// How many standard deviations from a target a gap has to be, to be dropped.
const doubt = 4.25

const buffer_bytes = 64 * 1024

// A shortlist has this name only for a moment, as it's made.
const file_name = "shortlist"

// It has all of the records of these spans, in the input's order, and some others.
pub type Shortlist { records: Dataset, complete: List<Span> }

// Returns the records, if they include all of those in these gaps.
pub fn Shortlist.covering(take self, gaps: [Span]) -> Dataset? {
  for gap in gaps {
    span = try @complete[..@complete.partition_point(other => other.start <= gap.start)].last()
    if span.end < gap.end { return none }
  }

  take @records
}

// The slots first..end, which are kept or dropped together.
pub data Stretch { first: Size, end: Size }

// Makes a shortlist during one pass.
pub type Keeper {
  file: io.File,
  stretches: List<Stretch>,  // Those that are still kept. It has none once it has given up.
  is_kept: List<Bool>,       // For each slot.
  total_bytes: Size,
  buffer: List<u8> = [],
  written: Size = 0,
  chosen: Column = [0; max_batch],

  // If it's guessing, it does so again when it has seen `next_guess` records.
  targets: List<Size> = [],
  records: Size = 0,
  next_guess: Size = Size.largest(),
}

// Keeps these stretches, which have `bytes` in all. It's none if that wouldn't pay.
pub fn Keeper.of_known(
  data: Dataset,
  folder: io.Folder,
  slots: Size,
  take stretches: List<Stretch>,
  bytes: Size,
) -> Keeper? {
  if bytes > data.total_bytes / least_saving or data.total_bytes <= data.block_bytes { return none }

  file = try make_unnamed_file(folder)
  var keeper = Keeper {
    file,
    stretches: [],
    is_kept: List.filled(slots, false),
    total_bytes: data.total_bytes,
  }

  keeper.keep_only(stretches)
  keeper
}

// It's none if too many files are open.
fn make_unnamed_file(folder: io.Folder) -> io.File? {
  // It removes only the shortlist that it has just made, and never returns one that has a name.
  claim before io.Folder.remove(from, name, _) {
    name == "shortlist"
      and last io.Folder.open_to_write(made_in, made, creates, _, _) returned _
      and identical(made_in, from)
      and made == name
      and creates
  }

  claim if succeeds and result is not none { io.Folder.remove returned _ }

  file = folder.open_to_write(
    file_name,
    mode: 0o600,
    durable: false,
  ) catch io.Error { reason: :too_many, .. } {
    return none
  }

  // If this fails, so does the run, since the file mustn't end up among the shards.
  folder.remove(file_name, durable: false)
  file
}

// Keeps those of these stretches that seem likely to have a target.
pub fn Keeper.guessing(
  data: Dataset,
  folder: io.Folder,
  slots: Size,
  take stretches: List<Stretch>,
  goals: [Goal],
) -> Keeper? {
  if goals.is_empty() { return none }
  var keeper = try Keeper.of_known(data, folder, slots, stretches, 0)
  keeper.targets = goals.map(goal => goal.target)
  keeper.next_guess = slots
  keeper
}

// Takes the pass's next batch. `bytes_in` gives a slot's bytes so far, with this batch's.
pub fn Keeper.add(edit self, batch: Batch, bytes_in: fn(Size) -> Size) {
  if @stretches.is_empty() { return }

  // The next sample might draw it, and a long splitter has to be read from the input.
  if batch.has_long_sort_key { return @keep_only([]) }

  @copy_kept(batch)
  @records += batch.slots.size
  if @records >= @next_guess and not @stretches.is_empty() {
    @guess(batch.offset + batch.starts[batch.slots.size], bytes_in)
    @next_guess = @records + max(@records / 16, @is_kept.size)
  }
}

fn Keeper.copy_kept(edit self, batch: Batch) {
  count = choose(batch.slots, @is_kept, edit @chosen)
  for i in 0..count {
    var rest = batch.text[batch.starts[@chosen[i]]..batch.starts[@chosen[i] + 1]]
    while @buffer.size + rest.size > buffer_bytes {
      piece = rest[..buffer_bytes - @buffer.size]
      @buffer.extend(piece)
      rest = rest[piece.size..]
      if not @flush() { return }
    }

    @buffer.extend(rest)
  }
}

// Lists the records that are kept, and returns how many there are.
simd fn choose(slots: [Size], is_kept: [Bool], edit chosen: Column) -> Size {
  var count = 0
  for i, slot in slots {
    chosen[count] = i
    count += Int(is_kept[slot])
  }

  count
}

// The run doesn't need a shortlist, so it gives up on one that's too long or can't be written, and
// then returns false.
fn Keeper.flush(edit self) -> Bool {
  var is_written = @written + @buffer.size <= @total_bytes / least_saving
  if is_written {
    @file.write_at(@written, @buffer) catch _ { is_written = false }
  }

  if not is_written { @keep_only([]) }
  @written += @buffer.size
  @buffer.clear()
  is_written
}

// Takes the records so far, which have `seen` bytes, for a random sample of them all.
fn Keeper.guess(edit self, seen: Size, bytes_in: fn(Size) -> Size) {
  var likely = List<Stretch>(), slot: Size = 0, position: Size = 0
  for stretch in @stretches {
    for between in slot..stretch.first {
      (start, end) = (position, position + bytes_in(between))

      // A target is now in a gap that was dropped, so the input's order is far from random.
      if between % 2 == 0 and @has_target_near(start, end, seen, 0.0) { return @keep_only([]) }
      position = end
    }

    start = position
    for inside in stretch.first..stretch.end { position += bytes_in(inside) }
    if @has_target_near(start, position, seen, doubt) { likely.push(stretch) }
    slot = stretch.end
  }

  @keep_only(likely)
}

// Whether a target is within some standard deviations of start..end, among the `seen` bytes.
fn Keeper.has_target_near(self, start: Size, end: Size, seen: Size, deviations: F64) -> Bool {
  total = F64(@total_bytes)
  (low, high) = (F64(start) / F64(seen), F64(end) / F64(seen))
  variance = (high * (1.0 - low) + 4.0 / F64(@records)) * (1.0 - F64(seen) / total) / F64(@records)
  margin = deviations * variance.sqrt()
  below = @targets.partition_point(target => F64(target) < (low - margin) * total)
  below < @targets.size and F64(@targets[below]) <= (high + margin) * total
}

fn Keeper.keep_only(edit self, take stretches: List<Stretch>) {
  @is_kept.fill(false)
  for stretch in stretches { @is_kept[stretch.first..stretch.end].fill(true) }
  @stretches = stretches
}

// `spans` has the true span of each slot that was kept.
pub fn Keeper.finish(take self, spans: [Span], block_bytes: Size) -> Shortlist? {
  if @stretches.is_empty() or not @flush() { return none }

  complete = @stretches.map(stretch => Span {
    start: spans[stretch.first].start,
    end: spans[stretch.end - 1].end,
    contents: :gap,
  })

  Shortlist { records: dataset.of(take @file, block_bytes), complete }
}
