// Cutting again into the same folder, with --replace and without.
import file_details
import io
import random
import server/scenarios { run_command, write_file }
import ../main { with_input }
import ./inputs { Records, Shards, Skew, make_input }
import ./runs {
  by_hand, expect_refusal, files_in, names_in, replacing, report_of, saved_report, shards_in,
  with_earlier_shards,
}

const write_protected = "\"out/shards\" is write-protected, so it isn't replaced"

test "a folder is cut into again only with --replace" with scenarios {
  with_input("", () => {
    write_file("counts.tsv", "owl\t1\nthe\t120\ncat\t9\nant\t2\nand\t30\nelk\t4\ndog\t8\nbee\t5\n")
    expect report_of("counts.tsv out -n 3 --replace") == saved_report("counts-by-word")
    expect_refusal(
      "counts.tsv out -n 2 -k 2nr",
      1,
      "\"out/shards\": it already exists, and --replace would replace it",
    )

    expect report_of("counts.tsv out -n 2 -k 2nr --replace") == saved_report("counts-by-count")
    expect report_of("out/shards/part-1 look -n 2") == saved_report("counts-part")
    expect_refusal(
      "out/shards/part-2 look-again -n 2",
      1,
      "\"out/shards/part-2\": no such file or folder",
    )
  })
}

test "--replace removes all that was in DIR/shards, and nothing else" with scenarios {
  with_input("", () => {
    write_file("ids.tsv", "10\tab\n9\tabc\n100\ta\n2\tabc\n-3\tab\n30\tab\n")
    write_file("out/shards/part-00", "a\n")
    write_file("out/shards/part-15", "z\n")
    write_file("out/shards/sorted/part-00", "a\n")
    write_file("out/notes.txt", "try 4\ntry 8\nseed 2\nseed 3\n")
    expect report_of("--replace ids.tsv out -n 2 -k 1n") == saved_report("ids-replaced")
    expect names_in("out") == ["notes.txt", "shards/part-0", "shards/part-1"]
    expect report_of("out/notes.txt look -n 2") == saved_report("notes")
  })
}

test "replacing gives just what a run into a new folder does" (
  earlier_shards: Shards,
  shards: Shards,
  records: Records,
  skew: Skew,
  seed: u16,
) with scenarios {
  set_time_limit(120s)
  var rng = random.new(seed)
  with_input(make_input(skew, records, edit rng), () => {
    expect run_command("in out -n {earlier_shards} -k 2nr").exit_code == 0
    options = "-n {shards} --samples 2 --seed {seed}"
    fresh = run_command("in new {options}")
    expect fresh.exit_code == 0
    expect run_command("in out {options} --replace") == fresh
    expect files_in("out") == files_in("new")
  })
}

test "a file named shards is refused, even if it's the input" with scenarios {
  with_input("10\tab\n9\tabc\n100\ta\n2\tabc\n-3\tab\n30\tab\n", () => {
    write_file("out/shards", "not a folder\n")
    arguments = "{each("in", "out/shards")} out -n 2{each(" --replace", "")}"
    expect_refusal(arguments, 1, "\"out/shards\": it already exists")
  })
}

test "no copy is left if DIR's path leads through the earlier shards" with scenarios {
  with_input("a\n", () => {
    write_file("out/shards/sorted/all", "a\nb\n")
    expect run_command("in out/shards/sorted/../.. -n 1 --replace").exit_code == 0
    expect names_in("out") == ["shards/part-0"]
  })
}

test "write-protected shards aren't replaced" with scenarios {
  with_earlier_shards(() => {
    file_details.chmod("out/shards", 0o555)
    expect_refusal(replacing, 1, write_protected)
  })
}

test "whoever runs it, --replace goes by whether the owner may write DIR/shards" with scenarios {
  (owner, others) = (each(0..8), each(0o00, 0o55, 0o77))
  is_root = each(false, true)
  with_earlier_shards(() => {
    write_file("out/.unfinished-shards/part-0", "left over\n")
    file_details.chmod("out/shards", owner * 0o100 + others)
    scenarios.main_host().edit_disk(disk => { disk.ignores_modes = is_root })
    if owner is 0 | 1 | 4 | 5 { return expect_refusal(replacing, 1, write_protected) }

    run = run_command(replacing)
    expect shards_in("out", 2) == ["b\na\n".bytes, "c\nd\n".bytes]
    if is_root or owner == 7 {
      expect run.exit_code == 0 and not io.exists("out/.unfinished-shards")
    } else {
      expect run.exit_code == 1 and run.stderr.ends_with("{by_hand}\n")
    }
  })
}
