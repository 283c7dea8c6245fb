// These tests run the real main on a simulated machine.
import file_details
import sim
import server/scenarios {
  CommandResult, check_all_or_nothing, check_concurrent, read_file, run_command, write_file,
}
import ./model
import ./end_to_end/runs {
  by_hand, expect_refusal, files_in, key_options, replacing, shards_in, with_earlier_shards,
}

// Runs `scene` on a machine that has the program, and this input in the file "in".
pub fn with_input(input: [u8], scene: fn()) {
  scenarios.run(main, autostart: false, files: [("in", input)], scene)
}

test "a wrong option exits with 2" with scenarios {
  with_input("a\n", () => {
    for options in [
      "-n 0", "-e 100.1", "-e=-1", "-k=-1", "-t ab", "-t é", "--samples 0", "--memory lots",
      "--memory 15",
    ] {
      expect run_command("in out {options}").exit_code == 2
    }

    expect read_file("out/shards/part-00") is none
  })
}

test "a file that can't be used exits with 1" with scenarios {
  with_input("a\n", () => {
    expect run_command("missing out") == CommandResult {
      exit_code: 1,
      stderr: "even-shards: \"missing\": no such file or folder\n",
    }

    expect run_command("in in").exit_code == 1
    expect run_command("in out").exit_code == 0
    expect run_command("in out").exit_code == 1
    expect read_file("in") == "a\n"
  })
}

test "whatever fails, there are all of the shards or none" with scenarios {
  with_input("c\nb\nd\na\n", () => check_all_or_nothing("in out -n 2 --memory 6"))
}

test "a run that makes a shortlist also leaves all of the shards or none" with scenarios {
  set_time_limit(120s)
  lines = List.filled_by(100, i => if i % 5 == 0 { "{i}\n" } else { "5\t{"x".repeat(1700)}\n" })
  with_input(lines.join(""), () => check_all_or_nothing("in out -n 2 --samples 2"))
}

test "two runs into one folder don't mix their shards" with scenarios {
  with_input("c\nb\nd\na\n", () => check_concurrent("in out -n 2", "in out -n 3", busy: ["busy"]))
}

test "a line that's broken up while it's sampled is refused" with scenarios {
  set_time_limit(120s)
  with_input("{"k".repeat(699)}\n", () => {
    (run, _) = sim.pause_at_file_operation(
      each(1..=60),
      1m,
      () => run_command("in out -n 2"),
      _ => write_file("in", "k\n".repeat(350)),
    )

    expect run.exit_code == 0 or run.stderr.contains("it has changed")
  })
}

// The keys differ only in their last byte.
fn lines_ending_in(ends: Str, shared_bytes: Int) -> Text {
  ends.chars.map(last => "{"k".repeat(shared_bytes)}{last}\n").join("")
}

test "an input that's rewritten at any moment is refused, or cut as one version" with scenarios {
  set_time_limit(120s)
  (shared_bytes, order) = each((1, "1"), (700, "1"), (2100, "1"), (2100, "2n 1r"))
  before = lines_ending_in("dbca", shared_bytes)
  after = each(
    before.replace("kk", "k\n"),
    before.replace("k", "\t"),
    before.replace("\n", "k"),
    lines_ending_in("aazb", shared_bytes),
    lines_ending_in("db", shared_bytes),
    before + before,
  )

  with_input(before, () => {
    operation = each(1..=200)
    (run, rewrite) = sim.pause_at_file_operation(
      operation,
      1m,
      () => run_command("in out -n 2 -e 0 --samples 1 {key_options(order)}"),
      _ => write_file("in", after),
    )

    if operation == 200 { expect rewrite is none }  // So no operation was left out.
    if run.exit_code == 0 {
      shards = shards_in("out", 2)
      is_before = shards.flat_map(shard => model.sorted_lines(shard, order))
        == model.sorted_lines(before, order)
      model.check_shards(if is_before { before } else { after }, shards, 0, order)
    } else {
      expect run == CommandResult {
        exit_code: 1,
        stderr: "even-shards: \"in\": it has changed since it was read\n",
      }

      expect read_file("out/shards/part-0") is none
      expect read_file("out/.unfinished-shards/part-0") is none
    }
  })
}

test "a wrong key exits with 2, names --key and makes nothing" with scenarios {
  with_input("1\t2\n", () => {
    run = run_command("in out -k 1n --key={each("2x", "2nn", "2rnr", "n", "", "4294967296n")}")
    expect run.exit_code == 2 and run.stdout.is_empty() and run.stderr.contains("--key")
    expect run_command("out other").stderr.contains("no such file or folder")
  })
}

test "--replace takes no value" with scenarios {
  with_input("a\n", () => {
    expect run_command("in out --replace{each("=yes", "=false", " no")}").exit_code == 2
    expect run_command("--help").stdout.contains("--replace ")
  })
}

test "whatever fails, there are all of the earlier shards or all of the new" with scenarios {
  set_time_limit(120s)
  with_earlier_shards(() => check_all_or_nothing(replacing))
}

test "two runs that replace one folder don't mix their shards" with scenarios {
  set_time_limit(120s)
  with_earlier_shards(() => check_concurrent(replacing, "in out -n 4 --replace", busy: ["busy"]))
}

test "a run without --replace never gets in while another replaces" with scenarios {
  set_time_limit(120s)
  with_earlier_shards(() => check_concurrent(replacing, "in out -n 4", busy: ["busy"]))
}

fn is_locked(folder: Path) -> Bool {
  if not io.exists(folder) { return false }
  _lock = io.lock(folder, 0s) catch io.Error { reason: :busy, .. } { return true }
  false
}

// What has DIR's name once it's been taken away.
type Successor = nothing | killed_run | finished_run | running_run

const successor_command = "in out -n 3 -k 1r"

// Returns the second run, if that goes on beside the first.
fn make_successor(successor: Successor) -> scenarios.HostProcess? {
  match successor {
    :nothing => {}
    :killed_run => for shard in 0..3 { write_file("out/.unfinished-shards/part-{shard}", "") }
    :finished_run => expect run_command(successor_command).exit_code == 0
    :running_run => return scenarios.start_command(successor_command)
  }

  none
}

test "a run whose DIR is taken away at any moment says so, and leaves the new one alone"
    with scenarios {
  set_time_limit(120s)
  (is_replacing, is_moved, successor) = (each(false, true), each(false, true), each(Successor.all))
  operation = each(1..=130)
  with_input("c\nb\nd\na\n", () => {
    alone = run_command(successor_command)
    io.rename("out", "alone")
    if is_replacing { write_file("out/shards/part-0", "earlier\n") }
    (run, interruption) = sim.pause_at_file_operation(
      operation,
      1m,
      () => run_command("in out -n 2 --memory 6{if is_replacing { " --replace" } else { "" }}"),
      _ => {
        if not is_locked("out") { return none }  // The run hasn't begun to use DIR, or has ended.
        if is_moved { io.rename("out", "old") } else { io.remove_tree("out") }
        some((make_successor(successor), files_in("out")))
      },
    )

    if operation == 130 { expect interruption is none }  // So no operation was left out.
    some(some((second, files))) = interruption else return
    expect run == CommandResult {
      exit_code: 1,
      stderr: "even-shards: \"out\" was removed or moved during the run\n",
    }

    if second is some(other) {
      expect other.wait_for_exit(1m) == 0 and other.stdout() == alone.stdout
      expect files_in("out") == files_in("alone")
    } else {
      expect files_in("out") == files and io.exists("out") == (successor is not :nothing)
    }
  })
}

test "unfinished shards that can't be removed are left to the user" with scenarios {
  with_input("a\n", () => {
    write_file("out/.unfinished-shards/part-0", "a\n")
    file_details.chmod("out/.unfinished-shards", 0o555)
    expect_refusal("in out", 1, "\"out/.unfinished-shards\": access is denied{by_hand}")
  })
}

test "a run says to remove the unfinished shards by hand exactly if it leaves them" with scenarios {
  set_time_limit(120s)
  (first, more) = (each(0..=40), each(0, 100))  // The disk fails once, or from then on.
  with_earlier_shards(() => {
    write_file("out/.unfinished-shards/part-0", "left over\n")
    io.sync_tree("out")
    is_stopped_early = each(false, true)
    scenarios.main_host().edit_disk(disk => {
      disk.failing_changes = [first] + List.filled(more, 0)
      if is_stopped_early { disk.max_file_size = 1 }
    })

    run = run_command(replacing)

    // So no change was left out.
    if first == 40 { expect (run.exit_code == 0) != is_stopped_early }
    has_begun = not run.stderr.starts_with("even-shards: \"out\":")
    expect run.stderr.ends_with("{by_hand}\n")
      == (has_begun and io.exists("out/.unfinished-shards"))
  })
}
