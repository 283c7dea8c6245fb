import system { FakeDisk }

with Fs, Disk, FileInfo, FileControl = FakeDisk.new()

type BlockBytes = Int where 1 <= it <= 20

fn read_pass(data: Dataset) -> List<u8> {
  var seen = List<u8>()
  var blocks = Blocks(data)
  while blocks.next(data) {
    (text, size, offset) = (blocks.text(), blocks.size, blocks.offset)
    block = text[..size]
    expect text.size == size + padding and not text[size..].has('\n')
    expect offset == seen.size and block.ends_with("\n")
    seen.extend(block)
  }

  seen
}

test "a pass gives every byte once, in whole records" (ends: List<Bool>, block_bytes: BlockBytes) {
  var text: List<u8> = List.filled_by(ends.size, i => if ends[i] { '\n' } else { u8(65 + i % 26) })
  Fs.files["in"] = text
  data = open("in", block_bytes)

  if not text.is_empty() and not text.ends_with("\n") { text.push('\n') }
  expect data.total_bytes == text.size
  expect read_pass(data) == text
}

test "every byte leads to its own record, however long that is" {
  lines = ["", "a", "b".repeat(255), "c".repeat(256), "", "d".repeat(700), "e"]
  Fs.files["in"] = concat([lines.join("\n"), each("", "\n")])
  data = open("in", each(100, default_block_bytes))

  var start = 0
  for line in lines {
    end = start + line.size + 1
    for offset in start..end {
      expect data.record_at(offset) == Record { line: line.bytes, end }
    }

    start = end
  }
}

test "a file that changes after it's opened is refused" {
  io.save("in", "a\nb\n")
  data = open("in")
  file = io.open_to_write("in")
  match each(0..3) {
    0 => file.add("c\n")
    1 => file.resize(2)
    else => file.write_at(3, "x")
  }

  expect read_pass(data) fails io.Error { reason: :changed, .. }
}

test "a record whose last line feed has gone is refused" {
  io.save("in", "a".repeat(each(1, 700)) + "\n")
  data = open("in")
  io.open_to_write("in").write_at(data.total_bytes - 1, "x")
  expect data.record_at(0) fails io.Error { reason: :changed, .. }
}

test "a folder isn't a dataset" {
  io.make_folders("in")
  expect open("in") fails io.Error { reason: :is_folder, .. }
}
