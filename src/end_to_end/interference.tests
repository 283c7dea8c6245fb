// Other runs and programs that use DIR or FILE during a run.
import io
import sim
import server/scenarios { CommandResult, check_concurrent, read_file, run_command, write_file }
import ../main { with_input }
import ../model
import ./runs { files_in, key_options, replacing, shards_in, with_earlier_shards }

// What has DIR's name once it's been taken away.
type Successor = nothing | killed_run | finished_run | running_run

const successor_command = "in out -n 3 -k 1r"

// Returns the second run, if that goes on beside the first.
fn make_successor(successor: Successor) -> scenarios.HostProcess? {
  match successor {
    :nothing => {}
    :killed_run => for shard in 0..3 { write_file("out/.unfinished-shards/part-{shard}", "") }
    :finished_run => expect run_command(successor_command).exit_code == 0
    :running_run => return scenarios.start_command(successor_command)
  }

  none
}

fn is_locked(folder: Path) -> Bool {
  if not io.exists(folder) { return false }
  _lock = io.lock(folder, 0s) catch io.Error { reason: :busy, .. } { return true }
  false
}

// The keys differ only in their last byte.
fn lines_ending_in(ends: Str, shared_bytes: Int) -> Text {
  ends.chars.map(last => "{"k".repeat(shared_bytes)}{last}\n").join("")
}

test "two runs into one folder don't mix their shards" with scenarios {
  with_input("c\nb\nd\na\n", () => check_concurrent("in out -n 2", "in out -n 3", busy: ["busy"]))
}

test "two runs that replace one folder don't mix their shards" with scenarios {
  set_time_limit(120s)
  with_earlier_shards(() => check_concurrent(replacing, "in out -n 4 --replace", busy: ["busy"]))
}

test "a run without --replace never gets in while another replaces" with scenarios {
  set_time_limit(120s)
  with_earlier_shards(() => check_concurrent(replacing, "in out -n 4", busy: ["busy"]))
}

test "a run whose DIR is taken away at any moment says so, and leaves the new one alone"
    with scenarios {
  set_time_limit(120s)
  (is_replacing, is_moved, successor) = (each(false, true), each(false, true), each(Successor.all))
  operation = each(1..=130)
  with_input("c\nb\nd\na\n", () => {
    alone = run_command(successor_command)
    io.rename("out", "alone")
    if is_replacing { write_file("out/shards/part-0", "earlier\n") }
    (run, interruption) = sim.pause_at_file_operation(
      operation,
      1m,
      () => run_command("in out -n 2 --memory 6{if is_replacing { " --replace" } else { "" }}"),
      _ => {
        if not is_locked("out") { return none }  // The run hasn't begun to use DIR, or has ended.
        if is_moved { io.rename("out", "old") } else { io.remove_tree("out") }
        some((make_successor(successor), files_in("out")))
      },
    )

    if operation == 130 { expect interruption is none }  // So no operation was left out.
    some(some((second, files))) = interruption else return
    expect run == CommandResult {
      exit_code: 1,
      stderr: "even-shards: \"out\" was removed or moved during the run\n",
    }

    if second is some(other) {
      expect other.wait_for_exit(1m) == 0 and other.stdout() == alone.stdout
      expect files_in("out") == files_in("alone")
    } else {
      expect files_in("out") == files and io.exists("out") == (successor is not :nothing)
    }
  })
}

test "a line that's broken up while it's sampled is refused" with scenarios {
  set_time_limit(120s)
  with_input("{"k".repeat(699)}\n", () => {
    (run, _) = sim.pause_at_file_operation(
      each(1..=60),
      1m,
      () => run_command("in out -n 2"),
      _ => write_file("in", "k\n".repeat(350)),
    )

    expect run.exit_code == 0 or run.stderr.contains("it has changed")
  })
}

test "an input that's rewritten at any moment is refused, or cut as one version" with scenarios {
  set_time_limit(120s)
  (shared_bytes, order) = each((1, "1"), (700, "1"), (2100, "1"), (2100, "2n 1r"))
  before = lines_ending_in("dbca", shared_bytes)
  after = each(
    before.replace("kk", "k\n"),
    before.replace("k", "\t"),
    before.replace("\n", "k"),
    lines_ending_in("aazb", shared_bytes),
    lines_ending_in("db", shared_bytes),
    before + before,
  )

  with_input(before, () => {
    operation = each(1..=200)
    (run, rewrite) = sim.pause_at_file_operation(
      operation,
      1m,
      () => run_command("in out -n 2 -e 0 --samples 1 {key_options(order)}"),
      _ => write_file("in", after),
    )

    if operation == 200 { expect rewrite is none }  // So no operation was left out.
    if run.exit_code == 0 {
      shards = shards_in("out", 2)
      is_before = shards.flat_map(shard => model.sorted_lines(shard, order))
        == model.sorted_lines(before, order)
      model.check_shards(if is_before { before } else { after }, shards, 0, order)
    } else {
      expect run == CommandResult {
        exit_code: 1,
        stderr: "even-shards: \"in\": it has changed since it was read\n",
      }

      expect read_file("out/shards/part-0") is none
      expect read_file("out/.unfinished-shards/part-0") is none
    }
  })
}
