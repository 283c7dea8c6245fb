// These tests run the real main on a simulated machine.
import random
import sim
import server/scenarios {
  CommandResult, check_all_or_nothing, check_concurrent, read_file, read_file_bytes, run_command,
  write_file,
}
import ./model
import ./report_model
import ./samples

fn with_input(input: [u8], scene: fn()) {
  scenarios.run(main, autostart: false, files: [("in", input)], scene)
}

fn shards_in(folder: Str, count: Int) -> List<List<u8>> {
  List.filled_by(count, shard => {
    name = "{folder}/shards/part-{shard.zero_pad(if count > 10 { 2 } else { 1 })}"
    read_file_bytes(name) else panic("{name} is missing")
  })
}

type Shards = Int where 1 <= it <= 12
type Records = Int where 0 <= it <= 250

table Skew {
  distinct
  few_keys
  one_hot_key
  one_key
  long_common_start
  ascending
  odd_bytes
}

fn make_key(skew: Skew, number: Int, edit rng: random.Rng) -> List<u8> {
  match skew {
    :distinct => "{rng.below(100_000)}".bytes
    :few_keys => "a".repeat(rng.below(4)).bytes
    :one_hot_key => if rng.chance(0.6) { "5".bytes } else { "{rng.below(100)}".bytes }
    :one_key => "k".bytes
    :long_common_start => "https://example.org/{rng.below(3)}/some/long/path/{rng.below(20)}".bytes
    :ascending => (number / 3).zero_pad(3).bytes
    :odd_bytes => List.filled_by(rng.below(3), _ => [u8(0), '\r', 255][rng.below(3)])
  }
}

// Most records are short, and a few may be longer than a shard.
fn make_input(skew: Skew, records: Int, edit rng: random.Rng) -> List<u8> {
  var input = List<u8>()
  for number in 0..records {
    input.extend(make_key(skew, number, edit rng))
    if rng.chance(0.9) { input.extend("\t{number}") }
    if rng.chance(0.02) { input.extend("\t".repeat(rng.below(600))) }
    input.push('\n')
  }

  if rng.chance(0.3) { _ = input.pop() }
  input
}

test "the spec's promises hold for every kind of skew" (shards: Shards, records: Records, seed: u16)
    with scenarios {
  set_time_limit(120s)
  with_input("", () => {
    var rng = random.new(seed)
    for skew in Skew.all {
      input = make_input(skew, records, edit rng)
      percent = [0, 1, 10, 60, 100][rng.below(5)]
      options = "-n {shards} -e {percent} --samples {1 + rng.below(3)} --memory 1K --seed {seed}"
      write_file("in", input)
      expect run_command("in {skew.name} {options}").exit_code == 0
      model.check_shards(input, shards_in(skew.name, shards), percent)
    }
  })
}

test "the report's numbers are true for every kind of skew" (
  shards: Shards,
  records: Records,
  seed: u16,
) with scenarios {
  set_time_limit(120s)
  with_input("", () => {
    var rng = random.new(seed)
    for skew in Skew.all {
      input = make_input(skew, records + 2, edit rng)
      per_shard = [1, 2, 3, 32][rng.below(4)]
      write_file("in", input)
      run = run_command("in {skew.name} -n {shards} --samples {per_shard} --seed {seed}")

      // The first sample is the first thing that a run draws.
      var same_rng = random.new(seed)
      total = input.size + Int(not input.ends_with("\n"))
      offsets = samples.random_offsets(total, min(shards * per_shard, total), edit same_rng)
      report_model.check_report(run.stdout, input, offsets, shards_in(skew.name, shards))
    }
  })
}

test "the key can be any field, or the whole line" with scenarios {
  with_input("b,1\na,4\na,3\na,2\n", () => {
    expect run_command("in second -n 2 -t , -k 2").exit_code == 0
    expect read_file("second/shards/part-0") == "b,1\na,2\n"
    expect run_command("in whole -n 2 -t , -k 0").exit_code == 0
    expect read_file("whole/shards/part-0") == "a,3\na,2\n"
  })
}

test "a wrong option exits with 2" with scenarios {
  with_input("a\n", () => {
    for options in [
      "-n 0", "-e 100.1", "-e=-1", "-k=-1", "-t ab", "-t é", "--samples 0", "--memory lots",
      "--memory 15",
    ] {
      expect run_command("in out {options}").exit_code == 2
    }

    expect read_file("out/shards/part-00") is none
  })
}

test "a file that can't be used exits with 1" with scenarios {
  with_input("a\n", () => {
    expect run_command("missing out") == CommandResult {
      exit_code: 1,
      stderr: "even-shards: \"missing\": no such file or folder\n",
    }

    expect run_command("in in").exit_code == 1
    expect run_command("in out").exit_code == 0
    expect run_command("in out").exit_code == 1
    expect read_file("in") == "a\n"
  })
}

test "an input among a killed run's leftovers isn't removed" with scenarios {
  with_input("", () => {
    write_file("out/.unfinished-shards/part-0", "a\n")
    expect run_command("out/.unfinished-shards/part-0 out").exit_code == 2
    expect read_file("out/.unfinished-shards/part-0") == "a\n"
  })
}

test "whatever fails, there are all of the shards or none" with scenarios {
  with_input("c\nb\nd\na\n", () => check_all_or_nothing("in out -n 2 --memory 6"))
}

test "a run that makes a shortlist also leaves all of the shards or none" with scenarios {
  set_time_limit(120s)
  lines = List.filled_by(100, i => if i % 5 == 0 { "{i}\n" } else { "5\t{"x".repeat(1700)}\n" })
  with_input(lines.join(""), () => check_all_or_nothing("in out -n 2 --samples 2"))
}

test "two runs into one folder don't mix their shards" with scenarios {
  with_input("c\nb\nd\na\n", () => check_concurrent("in out -n 2", "in out -n 3", busy: ["busy"]))
}

// Every byte of so small a file is sampled. Sorted, its keys are 0 1 2 2 2 2 2 2 2 2 3 4 5 6 7 8.
// Equal ranges cut at 2, 4 and 6, and the sample's quartiles are 2, 2 and 5.
test "the report, worked by hand" with scenarios {
  with_input("8\n2\n2\n0\n2\n7\n2\n3\n2\n1\n2\n6\n2\n5\n2\n4\n", () => {
    expect run_command("in out -n 4 -e 0.5") == CommandResult {
      stdout: """
        Cut 16 records and 32 bytes into 4 shards, in 2 passes.
        An even shard has 8 bytes, and a boundary may miss by 0.5% of that, give or take a record.

        method             new keys  missed  worst miss  fullest shard
        equal key ranges                         75.00%         2.250x  ######################
        one-shot sampling                       150.00%         2.500x  ########################
        round 1                   9       0       0.00%         1.000x  ##########
        as written                                0.00%         1.000x  ##########

        shard   records  bytes    size  starts
        part-0        4      8  1.000x
        part-1        4      8  1.000x  inside "2", which is divided
        part-2        4      8  1.000x  inside "2", which is divided
        part-3        4      8  1.000x  at "5"

        """,
    }
  })
}

test "an empty file makes empty shards" with scenarios {
  with_input("", () => {
    expect run_command("in out -n 2").stdout.starts_with("Cut 0 records and 0 bytes into 2 shards")
    expect shards_in("out", 2) == [[], []]
  })
}

test "keys that only differ after thousands of bytes are told apart, and divided" with scenarios {
  input = "cbbbbabbbbbd".chars.map(last => "{"k".repeat(2000)}{last}\n").join("")
  with_input(input, () => {
    expect run_command("in out -n 4 -e 0").exit_code == 0
    model.check_shards(input, shards_in("out", 4), 0)
  })
}

test "keys that are too long to hold are cut as others are" (shards: Shards, seed: u16)
    with scenarios {
  set_time_limit(120s)
  var rng = random.new(seed), input = ""
  for number in 0..60 {
    start = "k".repeat([1, 1023, 1024, 2047, 2048, 2049, 2049, 5000, 5000][rng.below(9)])
    input.add("{start}{["", "a", "m", "m", "m", "{number}"][rng.below(6)]}\t{number}\n")
  }

  with_input(input, () => {
    expect run_command("in out -n {shards} -e 0 --samples 1 --seed {seed}").exit_code == 0
    model.check_shards(input, shards_in("out", shards), 0)
  })
}

test "a line that's broken up while it's sampled is refused" with scenarios {
  set_time_limit(120s)
  with_input("{"k".repeat(699)}\n", () => {
    (run, _) = sim.pause_at_file_operation(
      each(1..=60),
      1m,
      () => run_command("in out -n 2"),
      _ => write_file("in", "k\n".repeat(350)),
    )

    expect run.exit_code == 0 or run.stderr.contains("it has changed")
  })
}

// The keys differ only in their last byte.
fn lines_ending_in(ends: Str, shared_bytes: Int) -> Text {
  ends.chars.map(last => "{"k".repeat(shared_bytes)}{last}\n").join("")
}

test "an input that's rewritten at any moment is refused, or cut as one version" with scenarios {
  set_time_limit(120s)
  shared_bytes = each(1, 700, 2100)
  before = lines_ending_in("dbca", shared_bytes)
  after = each(
    before.replace("kk", "k\n"),
    before.replace("k", "\t"),
    before.replace("\n", "k"),
    lines_ending_in("aazb", shared_bytes),
    lines_ending_in("db", shared_bytes),
    before + before,
  )

  with_input(before, () => {
    operation = each(1..=200)
    (run, rewrite) = sim.pause_at_file_operation(
      operation,
      1m,
      () => run_command("in out -n 2 -e 0 --samples 1"),
      _ => write_file("in", after),
    )

    if operation == 200 { expect rewrite is none }  // So no operation was left out.
    if run.exit_code == 0 {
      shards = shards_in("out", 2)
      is_before = shards.flat_map(shard => model.sorted_lines(shard)) == model.sorted_lines(before)
      model.check_shards(if is_before { before } else { after }, shards, 0)
    } else {
      expect run == CommandResult {
        exit_code: 1,
        stderr: "even-shards: \"in\": it has changed since it was read\n",
      }

      expect read_file("out/shards/part-0") is none
      expect read_file("out/.unfinished-shards/part-0") is none
    }
  })
}
