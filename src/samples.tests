import system { FakeDisk }
import ./helpers { order_of }

test "each slice of the file gives one offset" (seed: u8) {
  var rng = random.new(seed)
  expect random_offsets(100, 4, edit rng).map(offset => offset / 25) == [0, 1, 2, 3]
  expect random_offsets(3, 3, edit rng) == [0, 1, 2]
  expect random_offsets(0, 0, edit rng).is_empty()
}

test "a key counts once for each offset in its records"
    with Fs, Disk, FileInfo, FileControl = FakeDisk.new() {
  Fs.files["in"] = "b\tlong\na\nb\nc".bytes
  expect draw(dataset.open("in"), Order {}, [0, 3, 6, 7, 9])
    == [Drawn { key: "a".bytes, times: 1 }, Drawn { key: "b".bytes, times: 4 }]
}

test "a long key is shortened, but never out of its gap" {
  key = copy "m".repeat(100_000).bytes
  (low, high) = (splitters.held("a".bytes), splitters.held("z".bytes))
  (first, second) = (splitters.held(key[..1024]), splitters.held(key[..2048]))
  whole = Splitter { head: key[..2048], rest_offset: 2055, rest_bytes: 97_952 }
  expect shortened(key, 7, []) == first
  expect shortened(key, 7, [low, high]) == first
  expect shortened(key, 7, [low, first, high]) == second
  expect shortened(key, 7, [second]) == whole
  expect not may_draw_long([low, first, high]) and may_draw_long([second])
}

test "a long key is read back from its own field"
    with Fs, Disk, FileInfo, FileControl = FakeDisk.new() {
  start = "m".repeat(3000)
  Fs.files["in"] = "x,{start}b,1\nyyy,{start}a,2\n,{start}b".bytes
  data = dataset.open("in")
  counted = [splitters.held(start.bytes[..splitters.head_bytes])]
  sample = draw_again(data, order_of("2", ','), [0, 4000, 7000], counted)
  expect sample.map(key => key.read(data, 0, 9999).utf8_lossy()) == [start + "a", start + "b"]
}

test "a sort key is drawn whole" with Fs, Disk, FileInfo, FileControl = FakeDisk.new() {
  long = "m".repeat(3000)
  Fs.files["in"] = "{long}\t5\n{long}\t05.0\n{long}\t60\n".bytes
  data = dataset.open("in")
  order = order_of("1 2nr")
  expect draw_again(data, order, [0, 4000, 7000], []).map(key => key.read(data, 0, 9999))
    == [60, 5].map(number => SortKey(order, "{long}\t{number}").read(0, 9999))
}
