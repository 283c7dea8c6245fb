import system { FakeDisk }
import unix { Process }
import ./shard_files { add, few_files }

with Fs, Disk, FileInfo, FileControl = FakeDisk.new(), Process = few_files()

fn save_one(record: Str, may_replace: Bool = false) {
  save_with("out", 1, 4, may_replace, (edit writer) => add(edit writer, 0, record))
}

test "earlier shards are never replaced unasked" {
  save_one("old\n")
  expect save_one("new\n") fails SaveError.not_asked(io.Error { reason: :exists, .. })
  expect io.read_text("out/shards/part-0") == "old\n"
}

fn expect_only_shard(record: Str) {
  expect io.list_names("out") == ["shards"]
  expect io.list_names("out/shards") == ["part-0"]
  expect io.read_text("out/shards/part-0") == record
}

test "replacing leaves nothing of the earlier folder, and follows no link in it" {
  save_one("old\n")
  Fs.files["out/shards/sorted/part-0"] = "old\n".bytes
  Fs.files["kept/notes"] = "mine\n".bytes
  file_details.make_symlink("../../kept", "out/shards/link")
  save_one("new\n", may_replace: true)
  expect_only_shard("new\n")
  expect io.read_text("kept/notes") == "mine\n"
}

test "a full disk leaves the earlier shards" {
  save_one("old\n")
  Fs.free_bytes = 6
  expect save_one("a long record\n", may_replace: true) fails io.Error { reason: :full, .. }
  expect_only_shard("old\n")
}

test "a disk that can't swap folders leaves the earlier shards" {
  Fs.supports_swaps = false
  save_one("old\n", may_replace: true)
  expect save_one("new\n", may_replace: true) fails SaveError.cant_swap(_)
  expect_only_shard("old\n")
}

test "a save fails if it leaves some of the earlier folder, and the next one removes that" {
  save_one("old\n")
  Fs.files["out/shards/sorted/part-0"] = "old\n".bytes
  file_details.chmod("out/shards/sorted", 0o555)
  var message = ""
  save_one("new\n", may_replace: true) catch e { message = "{e}" }
  expect message.starts_with("the shards are finished, but the earlier ones weren't all removed: ")
  expect message.ends_with("; remove \"out/.unfinished-shards\" by hand")
  expect io.read_text("out/shards/part-0") == "new\n"

  file_details.chmod("{draft_in("out")}/sorted", 0o755)
  save_one("newer\n", may_replace: true)
  expect_only_shard("newer\n")
}

test "a kill just after the swap, and a power loss in the next run, leave whole shards" {
  save_one("old\n")
  io.make_folders(draft_in("out"))
  io.save("{draft_in("out")}/part-0", "new\n")
  expect io.swap(draft_in("out"), "out/shards", durable: false)
  Disk.power_loss_after = each(0..10)
  save_one("newer\n", may_replace: true) catch _ {}
  Disk.restart(each(0..10))
  expect io.read_text("out/shards/part-0") is "old\n" | "new\n" | "newer\n"
}

test "earlier shards that are removed meanwhile don't fail the run" {
  save_one("old\n")
  save_with("out", 1, 4, may_replace: true, (edit writer) => {
    add(edit writer, 0, "new\n")
    io.remove_tree("out/shards")
  })

  expect_only_shard("new\n")
}

test "a file that takes the earlier shards' name meanwhile isn't replaced" {
  save_one("old\n")
  expect save_with("out", 1, 4, may_replace: true, (edit writer) => {
    add(edit writer, 0, "new\n")
    io.remove_tree("out/shards")
    io.save("out/shards", "mine\n")
  }) fails io.Error { reason: :exists, .. }

  expect io.list_names("out") == ["shards"]
  expect io.read_text("out/shards") == "mine\n"
}

test "nothing of a killed run gets into the next one's shards" {
  io.make_folders(draft_in("out"))
  for name in ["part-0", "part-1"] { io.save("{draft_in("out")}/{name}", "left over\n") }
  save_one("a\n")
  expect io.list_names("out/shards") == ["part-0"]
  expect io.read_text("out/shards/part-0") == "a\n"
}

test "a full disk leaves nothing behind" {
  Fs.free_bytes = 6
  expect save_one("a long record\n") fails io.Error { reason: :full, .. }
  expect io.list_names("out").is_empty()
}

test "a shard that's removed meanwhile fails the run" {
  expect save_with("out", 1, 2, (edit writer) => {
    add(edit writer, 0, "abc\n")
    io.remove("{draft_in("out")}/part-0")
  }) fails io.Error { reason: :missing, .. }
}

test "a shard or a draft that's exchanged meanwhile fails the run" {
  expect save_with("out", 3, 3, (edit writer) => {
    for shard in 0..3 { add(edit writer, shard, "abc\n") }
    if each(false, true) {
      io.save("{draft_in("out")}/part-{each(0..3)}", "another file\n")
    } else {
      io.rename(draft_in("out"), "elsewhere")
      io.make_folders(draft_in("out"))
    }
  }) fails io.Error { reason: :changed, .. }

  expect io.list_names("out").is_empty()
}

test "a link that led to the folder is watched as its name is" {
  save_one("old\n")
  file_details.make_symlink("out", "link")
  expect save_with("link", 1, 4, may_replace: true, (edit writer) => {
    add(edit writer, 0, "new\n")
    io.remove("link")
    if each(false, true) { io.make_folders("link") }
  }) fails SaveError.moved("link")

  expect_only_shard("old\n")
}

test "a folder that's moved and put back gets its shards" {
  save_with("out", 3, 3, (edit writer) => {
    io.rename("out", "away")
    add(edit writer, 2, "abc\n")
    io.rename("away", "out")
  })

  expect io.read_text("out/shards/part-2") == "abc\n"
}

test "shards that are write-protected meanwhile aren't replaced" {
  save_one("old\n")
  expect save_with("out", 1, 4, may_replace: true, (edit writer) => {
    add(edit writer, 0, "new\n")
    file_details.chmod("out/shards", 0o555)
  }) fails SaveError.write_protected("out/shards")

  expect_only_shard("old\n")
}
