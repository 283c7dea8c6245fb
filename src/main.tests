// These tests run the real main on a simulated machine.
import file_details
import random
import sim
import system { any_path }
import server/scenarios {
  CommandResult, check_all_or_nothing, check_concurrent, read_file, run_command, write_file,
}
import ./model
import ./end_to_end/inputs { Records, Shards, Skew, make_input }
import ./end_to_end/runs {
  by_hand, expect_refusal, files_in, key_options, names_in, replacing, report_of, saved_report,
  shards_in, with_earlier_shards,
}

// Runs `scene` on a machine that has the program, and this input in the file "in".
pub fn with_input(input: [u8], scene: fn()) {
  scenarios.run(main, autostart: false, files: [("in", input)], scene)
}

test "a wrong option exits with 2" with scenarios {
  with_input("a\n", () => {
    for options in [
      "-n 0", "-e 100.1", "-e=-1", "-k=-1", "-t ab", "-t é", "--samples 0", "--memory lots",
      "--memory 15",
    ] {
      expect run_command("in out {options}").exit_code == 2
    }

    expect read_file("out/shards/part-00") is none
  })
}

test "a file that can't be used exits with 1" with scenarios {
  with_input("a\n", () => {
    expect run_command("missing out") == CommandResult {
      exit_code: 1,
      stderr: "even-shards: \"missing\": no such file or folder\n",
    }

    expect run_command("in in").exit_code == 1
    expect run_command("in out").exit_code == 0
    expect run_command("in out").exit_code == 1
    expect read_file("in") == "a\n"
  })
}

test "an input among a killed run's leftovers isn't removed" with scenarios {
  with_input("", () => {
    write_file("out/.unfinished-shards/part-0", "a\n")
    expect run_command("out/.unfinished-shards/part-0 out").exit_code == 2
    expect read_file("out/.unfinished-shards/part-0") == "a\n"
  })
}

test "whatever fails, there are all of the shards or none" with scenarios {
  with_input("c\nb\nd\na\n", () => check_all_or_nothing("in out -n 2 --memory 6"))
}

test "a run that makes a shortlist also leaves all of the shards or none" with scenarios {
  set_time_limit(120s)
  lines = List.filled_by(100, i => if i % 5 == 0 { "{i}\n" } else { "5\t{"x".repeat(1700)}\n" })
  with_input(lines.join(""), () => check_all_or_nothing("in out -n 2 --samples 2"))
}

test "two runs into one folder don't mix their shards" with scenarios {
  with_input("c\nb\nd\na\n", () => check_concurrent("in out -n 2", "in out -n 3", busy: ["busy"]))
}

test "a line that's broken up while it's sampled is refused" with scenarios {
  set_time_limit(120s)
  with_input("{"k".repeat(699)}\n", () => {
    (run, _) = sim.pause_at_file_operation(
      each(1..=60),
      1m,
      () => run_command("in out -n 2"),
      _ => write_file("in", "k\n".repeat(350)),
    )

    expect run.exit_code == 0 or run.stderr.contains("it has changed")
  })
}

// The keys differ only in their last byte.
fn lines_ending_in(ends: Str, shared_bytes: Int) -> Text {
  ends.chars.map(last => "{"k".repeat(shared_bytes)}{last}\n").join("")
}

test "an input that's rewritten at any moment is refused, or cut as one version" with scenarios {
  set_time_limit(120s)
  (shared_bytes, order) = each((1, "1"), (700, "1"), (2100, "1"), (2100, "2n 1r"))
  before = lines_ending_in("dbca", shared_bytes)
  after = each(
    before.replace("kk", "k\n"),
    before.replace("k", "\t"),
    before.replace("\n", "k"),
    lines_ending_in("aazb", shared_bytes),
    lines_ending_in("db", shared_bytes),
    before + before,
  )

  with_input(before, () => {
    operation = each(1..=200)
    (run, rewrite) = sim.pause_at_file_operation(
      operation,
      1m,
      () => run_command("in out -n 2 -e 0 --samples 1 {key_options(order)}"),
      _ => write_file("in", after),
    )

    if operation == 200 { expect rewrite is none }  // So no operation was left out.
    if run.exit_code == 0 {
      shards = shards_in("out", 2)
      is_before = shards.flat_map(shard => model.sorted_lines(shard, order))
        == model.sorted_lines(before, order)
      model.check_shards(if is_before { before } else { after }, shards, 0, order)
    } else {
      expect run == CommandResult {
        exit_code: 1,
        stderr: "even-shards: \"in\": it has changed since it was read\n",
      }

      expect read_file("out/shards/part-0") is none
      expect read_file("out/.unfinished-shards/part-0") is none
    }
  })
}

test "a wrong key exits with 2, names --key and makes nothing" with scenarios {
  with_input("1\t2\n", () => {
    run = run_command("in out -k 1n --key={each("2x", "2nn", "2rnr", "n", "", "4294967296n")}")
    expect run.exit_code == 2 and run.stdout.is_empty() and run.stderr.contains("--key")
    expect run_command("out other").stderr.contains("no such file or folder")
  })
}

test "a folder is cut into again only with --replace" with scenarios {
  with_input("", () => {
    write_file("counts.tsv", "owl\t1\nthe\t120\ncat\t9\nant\t2\nand\t30\nelk\t4\ndog\t8\nbee\t5\n")
    expect report_of("counts.tsv out -n 3 --replace") == saved_report("counts-by-word")
    expect_refusal(
      "counts.tsv out -n 2 -k 2nr",
      1,
      "\"out/shards\": it already exists, and --replace would replace it",
    )

    expect report_of("counts.tsv out -n 2 -k 2nr --replace") == saved_report("counts-by-count")
    expect report_of("out/shards/part-1 look -n 2") == saved_report("counts-part")
    expect_refusal(
      "out/shards/part-2 look-again -n 2",
      1,
      "\"out/shards/part-2\": no such file or folder",
    )
  })
}

test "--replace removes all that was in DIR/shards, and nothing else" with scenarios {
  with_input("", () => {
    write_file("ids.tsv", "10\tab\n9\tabc\n100\ta\n2\tabc\n-3\tab\n30\tab\n")
    write_file("out/shards/part-00", "a\n")
    write_file("out/shards/part-15", "z\n")
    write_file("out/shards/sorted/part-00", "a\n")
    write_file("out/notes.txt", "try 4\ntry 8\nseed 2\nseed 3\n")
    expect report_of("--replace ids.tsv out -n 2 -k 1n") == saved_report("ids-replaced")
    expect names_in("out") == ["notes.txt", "shards/part-0", "shards/part-1"]
    expect report_of("out/notes.txt look -n 2") == saved_report("notes")
  })
}

test "a file named shards is refused, even if it's the input" with scenarios {
  with_input("10\tab\n9\tabc\n100\ta\n2\tabc\n-3\tab\n30\tab\n", () => {
    write_file("out/shards", "not a folder\n")
    arguments = "{each("in", "out/shards")} out -n 2{each(" --replace", "")}"
    expect_refusal(arguments, 1, "\"out/shards\": it already exists")
  })
}

test "--replace never removes the input" with scenarios {
  with_input("b\na\n", () => {
    expect run_command("in out -n 2").exit_code == 0
    write_file("out/shards/sorted/all", "a\nb\n")
    write_file("out/shards-old/part-0", "a\n")
    for input in ["out/shards/part-0", "out/shards/sorted/all", "out/shards-old/../shards/part-1"] {
      expect_refusal(
        "{input} out --replace",
        2,
        "FILE is in DIR/shards, so --replace would remove it (see --help)",
      )
    }

    expect run_command("out/shards-old/part-0 out -n 1 --replace").exit_code == 0
    expect names_in("out") == ["shards-old/part-0", "shards/part-0"]
  })
}

test "no copy is left if DIR's path leads through the earlier shards" with scenarios {
  with_input("a\n", () => {
    write_file("out/shards/sorted/all", "a\nb\n")
    expect run_command("in out/shards/sorted/../.. -n 1 --replace").exit_code == 0
    expect names_in("out") == ["shards/part-0"]
  })
}

test "--replace takes no value" with scenarios {
  with_input("a\n", () => {
    expect run_command("in out --replace{each("=yes", "=false", " no")}").exit_code == 2
    expect run_command("--help").stdout.contains("--replace ")
  })
}

test "replacing gives just what a run into a new folder does" (
  earlier_shards: Shards,
  shards: Shards,
  records: Records,
  skew: Skew,
  seed: u16,
) with scenarios {
  set_time_limit(120s)
  var rng = random.new(seed)
  with_input(make_input(skew, records, edit rng), () => {
    expect run_command("in out -n {earlier_shards} -k 2nr").exit_code == 0
    options = "-n {shards} --samples 2 --seed {seed}"
    fresh = run_command("in new {options}")
    expect fresh.exit_code == 0
    expect run_command("in out {options} --replace") == fresh
    expect files_in("out") == files_in("new")
  })
}

test "whatever fails, there are all of the earlier shards or all of the new" with scenarios {
  set_time_limit(120s)
  with_earlier_shards(() => check_all_or_nothing(replacing))
}

test "two runs that replace one folder don't mix their shards" with scenarios {
  set_time_limit(120s)
  with_earlier_shards(() => check_concurrent(replacing, "in out -n 4 --replace", busy: ["busy"]))
}

test "a run without --replace never gets in while another replaces" with scenarios {
  set_time_limit(120s)
  with_earlier_shards(() => check_concurrent(replacing, "in out -n 4", busy: ["busy"]))
}

test "a DIR that ends in /. is cut into, whether or not it exists" with scenarios {
  with_input("", () => {
    write_file("in.tsv", "b\t1\na\t2\nd\t3\nc\t4\nf\t5\ne\t6\n")
    expect report_of("in.tsv work/. -n 3") == saved_report("dot-first")
    expect report_of("in.tsv work/. -n 2 -k 2nr --replace") == saved_report("dot-replaced")
    refused = run_command("work/shards/part-1 work/. -n 2 --replace")
    expect refused.exit_code == 2 and refused.stdout == "" and refused.stderr.contains("--replace")
    expect report_of("work/shards/part-1 look/deeper/. -n 3") == saved_report("dot-part")
  })
}

// What a user sees of a first run into DIR, of one that's refused, and of two with --replace.
fn runs_into(dir: Str) -> List<(CommandResult, List<(Text, List<u8>)>)> {
  commands = [
    "in {dir} -n 2",
    "in {dir}",
    "in {dir} -n 3 --replace",
    "top/out/shards/part-0 {dir} --replace",
  ]

  commands.map(command => (run_command(command), files_in("top")))
}

test "every spelling of DIR does the same" with scenarios {
  (start, middle) = (each("", "./", "/here/", "../here/./"), each("/", "//", "/./"))
  end = each("/", "/.", "/./", "/./.", "//.", "/.//.")
  with_input("c\nb\nd\na\n", () => {
    plain = runs_into("top/out")
    expect plain.map(run => run.0.exit_code) == [0, 1, 0, 2]
    io.remove_tree("top")
    for i, (run, files) in runs_into("{start}top{middle}out{end}") {
      expect (run.exit_code, run.stdout) == (plain[i].0.exit_code, plain[i].0.stdout)
      expect files == plain[i].1
    }
  })
}

test "a final /. changes no message" with scenarios {
  with_input("a\n", () => {
    expect run_command("in out").exit_code == 0
    for dir in ["out", "in", "in/below", "missing/../other"] {
      refused = run_command("in {dir}")
      expect refused.exit_code == 1 and run_command("in {dir}{each("/.", "/./.")}") == refused
    }
  })
}

fn make_link(target: Str, at: Str) { file_details.make_symlink(any_path(target), any_path(at)) }

test "a dataset that's linked into DIR is cut, and the link stays" with scenarios {
  (link, target, input) = each(
    ("work/in", "../data/in", "work/in"),
    ("work/in", "/here/data/in", "work/in"),
    ("work/dd", "../data", "work/dd/in"),
  )

  with_input("", () => {
    write_file("data/in", "b\t1\na\t2\nd\t3\nc\t4\n")
    io.make_folders("work")
    make_link(target, link)
    direct = run_command("data/in direct -n 2")
    expect direct.exit_code == 0 and run_command("{input} work -n 2") == direct
    expect files_in("work/shards") == files_in("direct/shards")
    expect file_details.link_target(any_path(link)) == target.bytes
  })
}

const places: List<Text> = [
  "top/away", "top/out", "top/out/shards-old", "top/out/shards", "top/out/shards/deep",
  "top/out/.unfinished-shards",
]

// Puts a link in `place` that leads to a file or to its folder, and returns the file's new path.
fn link_from(place: Str, name: Str, file: Str, is_to_folder: Bool, is_absolute: Bool) -> Text {
  (folder, some(last)) = file.cut_last('/') else panic("no folder")
  start = if is_absolute { "/here/" } else { "../".repeat(place.count("/") + 1) }
  io.make_folders(any_path(place))
  make_link("{start}{if is_to_folder { folder } else { file }}", "{place}/{name}")
  if is_to_folder { "{place}/{name}/{last}" } else { "{place}/{name}" }
}

fn is_removable(path: Str) -> Bool {
  "{path}/".contains("out/shards/") or path.contains("out/.unfinished-shards")
}

test "however FILE is linked, it's cut unless it or a link to it would be removed" with scenarios {
  set_time_limit(120s)
  (home, middle, start) = (each(places), each(places), each(places))
  (first_is_to_folder, second_is_to_folder) = (each(false, true), each(false, true))
  is_absolute = each(false, true)
  with_input("b\na\n", () => {
    direct = run_command("in direct -n 2")
    write_file("top/out/shards/part-0", "earlier\n")
    write_file("{home}/data", "b\na\n")
    make_link("top/out", "also-out")
    inner = link_from(middle, "inner", "{home}/data", first_is_to_folder, is_absolute)
    input = link_from(start, "outer", inner, second_is_to_folder, not is_absolute)
    before = files_in("top")

    run = run_command("{input} {if is_absolute { "also-out" } else { "top/out" }} -n 2 --replace")
    expect io.read_text(any_path(input)) == "b\na\n"
    if [home, middle, start].any(place => is_removable(place)) {
      expect run.exit_code == 2 and files_in("top") == before
    } else {
      expect run == direct and files_in("top/out/shards") == files_in("direct/shards")
      expect files_in("top").filter(file => not is_removable(file.0))
        == before.filter(file => not is_removable(file.0))
    }
  })
}

test "a link in DIR never leads a write out of it" with scenarios {
  (name, option) = (each("shards", ".unfinished-shards"), each("", " --replace"))
  with_input("b\na\n", () => {
    write_file("away/part-0", "mine\n")
    io.make_folders("out")
    make_link(each("../away", "../away/part-0", "../away/new"), "out/{name}")
    expect run_command("in out -n 2{option}").exit_code == if name == "shards" { 1 } else { 0 }
    expect io.list_names("away") == ["part-0"] and read_file("away/part-0") == "mine\n"
  })
}

test "an input with the unfinished shards' name stays, even if it's a link" with scenarios {
  with_input("b\na\n", () => {
    io.make_folders("out")
    draft = "out/.unfinished-shards"
    if each(false, true) { make_link("../in", draft) } else { write_file(draft, "b\na\n") }
    expect run_command("{draft} out").exit_code == 2
    expect io.read_text("out/.unfinished-shards") == "b\na\n"
  })
}

fn is_locked(folder: Path) -> Bool {
  if not io.exists(folder) { return false }
  _lock = io.lock(folder, 0s) catch io.Error { reason: :busy, .. } { return true }
  false
}

// What has DIR's name once it's been taken away.
type Successor = nothing | killed_run | finished_run | running_run

const successor_command = "in out -n 3 -k 1r"

// Returns the second run, if that goes on beside the first.
fn make_successor(successor: Successor) -> scenarios.HostProcess? {
  match successor {
    :nothing => {}
    :killed_run => for shard in 0..3 { write_file("out/.unfinished-shards/part-{shard}", "") }
    :finished_run => expect run_command(successor_command).exit_code == 0
    :running_run => return scenarios.start_command(successor_command)
  }

  none
}

test "a run whose DIR is taken away at any moment says so, and leaves the new one alone"
    with scenarios {
  set_time_limit(120s)
  (is_replacing, is_moved, successor) = (each(false, true), each(false, true), each(Successor.all))
  operation = each(1..=130)
  with_input("c\nb\nd\na\n", () => {
    alone = run_command(successor_command)
    io.rename("out", "alone")
    if is_replacing { write_file("out/shards/part-0", "earlier\n") }
    (run, interruption) = sim.pause_at_file_operation(
      operation,
      1m,
      () => run_command("in out -n 2 --memory 6{if is_replacing { " --replace" } else { "" }}"),
      _ => {
        if not is_locked("out") { return none }  // The run hasn't begun to use DIR, or has ended.
        if is_moved { io.rename("out", "old") } else { io.remove_tree("out") }
        some((make_successor(successor), files_in("out")))
      },
    )

    if operation == 130 { expect interruption is none }  // So no operation was left out.
    some(some((second, files))) = interruption else return
    expect run == CommandResult {
      exit_code: 1,
      stderr: "even-shards: \"out\" was removed or moved during the run\n",
    }

    if second is some(other) {
      expect other.wait_for_exit(1m) == 0 and other.stdout() == alone.stdout
      expect files_in("out") == files_in("alone")
    } else {
      expect files_in("out") == files and io.exists("out") == (successor is not :nothing)
    }
  })
}

const write_protected = "\"out/shards\" is write-protected, so it isn't replaced"

test "write-protected shards aren't replaced" with scenarios {
  with_earlier_shards(() => {
    file_details.chmod("out/shards", 0o555)
    expect_refusal(replacing, 1, write_protected)
  })
}

test "unfinished shards that can't be removed are left to the user" with scenarios {
  with_input("a\n", () => {
    write_file("out/.unfinished-shards/part-0", "a\n")
    file_details.chmod("out/.unfinished-shards", 0o555)
    expect_refusal("in out", 1, "\"out/.unfinished-shards\": access is denied{by_hand}")
  })
}

test "whoever runs it, --replace goes by whether the owner may write DIR/shards" with scenarios {
  (owner, others) = (each(0..8), each(0o00, 0o55, 0o77))
  is_root = each(false, true)
  with_earlier_shards(() => {
    write_file("out/.unfinished-shards/part-0", "left over\n")
    file_details.chmod("out/shards", owner * 0o100 + others)
    scenarios.main_host().edit_disk(disk => { disk.ignores_modes = is_root })
    if owner is 0 | 1 | 4 | 5 { return expect_refusal(replacing, 1, write_protected) }

    run = run_command(replacing)
    expect shards_in("out", 2) == ["b\na\n".bytes, "c\nd\n".bytes]
    if is_root or owner == 7 {
      expect run.exit_code == 0 and not io.exists("out/.unfinished-shards")
    } else {
      expect run.exit_code == 1 and run.stderr.ends_with("{by_hand}\n")
    }
  })
}

test "a run says to remove the unfinished shards by hand exactly if it leaves them" with scenarios {
  set_time_limit(120s)
  (first, more) = (each(0..=40), each(0, 100))  // The disk fails once, or from then on.
  with_earlier_shards(() => {
    write_file("out/.unfinished-shards/part-0", "left over\n")
    io.sync_tree("out")
    is_stopped_early = each(false, true)
    scenarios.main_host().edit_disk(disk => {
      disk.failing_changes = [first] + List.filled(more, 0)
      if is_stopped_early { disk.max_file_size = 1 }
    })

    run = run_command(replacing)

    // So no change was left out.
    if first == 40 { expect (run.exit_code == 0) != is_stopped_early }
    has_begun = not run.stderr.starts_with("even-shards: \"out\":")
    expect run.stderr.ends_with("{by_hand}\n")
      == (has_begun and io.exists("out/.unfinished-shards"))
  })
}
