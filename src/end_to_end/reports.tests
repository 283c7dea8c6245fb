// The report's numbers, and how it names the shards' starts.
import random
import server/scenarios { CommandResult, run_command, write_file }
import ../main { with_input }
import ../model
import ../order_model
import ../report_model
import ../samples
import ./inputs { Records, Shards, Skew, make_input }
import ./runs { checked_cut, key_options, report_of, saved_report, shards_in }

// The offsets of a run's first sample, which is the first thing that it draws.
fn first_sample(input: [u8], size: Size, seed: Int) -> List<Size> {
  var rng = random.new(seed)
  total = input.size + Int(not input.ends_with("\n"))
  samples.random_offsets(total, min(size, total), edit rng)
}

// The worst miss and the fullest shard of "equal key ranges".
fn equal_ranges_in(report: Str) -> List<Text> {
  report_model.row_of(report, "equal key ranges")[..2]
}

// Every byte of so small a file is sampled. Sorted, its keys are 0 1 2 2 2 2 2 2 2 2 3 4 5 6 7 8.
// Equal ranges cut at 2, 4 and 6, and the sample's quartiles are 2, 2 and 5.
test "the report, worked by hand" with scenarios {
  with_input("8\n2\n2\n0\n2\n7\n2\n3\n2\n1\n2\n6\n2\n5\n2\n4\n", () => {
    expect run_command("in out -n 4 -e 0.5") == CommandResult {
      stdout: """
        Cut 16 records and 32 bytes into 4 shards, in 2 passes.
        An even shard has 8 bytes, and a boundary may miss by 0.5% of that, give or take a record.

        method             new keys  missed  worst miss  fullest shard
        equal key ranges                         75.00%         2.250x  ######################
        one-shot sampling                       150.00%         2.500x  ########################
        round 1                   9       0       0.00%         1.000x  ##########
        as written                                0.00%         1.000x  ##########

        shard   records  bytes    size  starts
        part-0        4      8  1.000x
        part-1        4      8  1.000x  inside "2", which is divided
        part-2        4      8  1.000x  inside "2", which is divided
        part-3        4      8  1.000x  at "5"

        """,
    }
  })
}

test "the report's numbers are true for every kind of skew" (
  shards: Shards,
  records: Records,
  seed: u16,
) with scenarios {
  set_time_limit(120s)
  with_input("", () => {
    var rng = random.new(seed)
    for skew in Skew.all {
      input = make_input(skew, records + 2, edit rng)
      per_shard = [1, 2, 3, 32][rng.below(4)]
      write_file("in", input)
      run = run_command("in {skew.name} -n {shards} --samples {per_shard} --seed {seed}")
      offsets = first_sample(input, shards * per_shard, seed)
      report_model.check_report(run.stdout, input, offsets, shards_in(skew.name, shards))
    }
  })
}

test "the promises hold and the report is true in every order" (
  shards: Shards,
  records: Records,
  seed: u16,
) with scenarios {
  set_time_limit(120s)
  var rng = random.new(seed), input = List<u8>()
  for _ in 0..=records {
    input.extend(concat([order_model.make_line(edit rng), "\n"]))
  }

  order = order_model.make_order(edit rng)
  (percent, per_shard) = ([0, 1, 10, 100][rng.below(4)], [1, 2, 32][rng.below(3)])
  options = "-n {shards} -e {percent} --samples {per_shard} --seed {seed} {key_options(order)}"
  offsets = first_sample(input, shards * per_shard, seed)
  with_input(input, () => {
    run = run_command("in out {options}")
    expect run.exit_code == 0
    model.check_shards(input, shards_in("out", shards), percent, order)
    report_model.check_report(run.stdout, input, offsets, shards_in("out", shards), order)
  })
}

test "a shard's start shows every field, each cut at 60 bytes" with scenarios {
  size = each(60, 61, 1020, 5000)
  (word, number) = ("w".repeat(size), "-0.{"7".repeat(size - 3)}")
  dots = if size > 60 { "..." } else { "" }
  with_input("{word}\t{number}\t01\n{word}\t{number}\t02\n", () => {
    expect run_command("in out -n 2 -k 1r -k 2n -k 3nr -k 3").stdout
      .ends_with("at \"{word[..60]}\"{dots}, {number[..60]}{dots}, 1, \"01\"\n")
  })
}

test "a record on a step goes to the later shard, up or down" with scenarios {
  input = "10\n20\n20\n20\n20\n20\n20\n30\n30\n30\n"
  (down, up) = (checked_cut(input, 2, "1r"), checked_cut(input, 2, "1"))

  // The one step is at 20. That makes shards of 3 and 7 records going down, and of 1 and 9 going
  // up.
  expect equal_ranges_in(down) == ["40.00%", "1.400x"] and down == saved_report("tens-down")
  expect equal_ranges_in(up) == ["80.00%", "1.800x"] and up == saved_report("tens-up")
}

test "keys that read as the same digits are all on one step" with scenarios {
  input = "2\n30\n200\n10\n201\n20\n12\n23\n"
  report = checked_cut(input, 2, "1r")
  expect equal_ranges_in(report) == ["20.00%", "1.200x"]  // 200, 20 and 2 are in the later shard.
  expect report == saved_report("twos")
}

test "letters are on a step too, whatever the later fields" with scenarios {
  input = "ca,2\nda,7\nba,5\nca,10\ncb,1\nca,3\nda,4\nbd,9\n"
  report = checked_cut(input, 2, "1r 2n", ",")
  expect equal_ranges_in(report) == ["26.83%", "1.268x"]  // Every "ca" is in the later shard.
  expect report == saved_report("codes")
}

// Few digits make it likely that keys are on the steps. Some have more places than are read.
test "the report is true of keys on and beside the steps" (shards: Shards, seed: u16)
    with scenarios {
  set_time_limit(120s)
  var rng = random.new(seed), input = ""
  digits = ["01", "0123", "abcde", "!0123456789"][rng.below(4)]
  for _ in 0..24 {
    digit = Char(digits[rng.below(digits.size)])
    zeros = digits[..1].repeat([0, 0, 1, 2, 70][rng.below(5)])
    last = if rng.chance(0.2) { digits.last_bytes(1) } else { "" }
    input.add("id{digit}{zeros}{last}\t{rng.below(3)}\n")
  }

  per_shard = [1, 32][rng.below(2)]
  offsets = first_sample(input, shards * per_shard, seed)
  with_input(input, () => {
    for order in ["1", "1 2n", "1r", "1r 2"] {
      options = "-n {shards} --samples {per_shard} --seed {seed} {key_options(order)}"
      run = run_command("in out {options} --replace")
      report_model.check_report(run.stdout, input, offsets, shards_in("out", shards), order)
    }
  })
}

// This needs no model. All of the file is sampled, and it has all ten digits.
test "decimal keys of one width have the same equal ranges as bytes and as numbers" (
  shards: Shards,
  seed: u16,
) with scenarios {
  var rng = random.new(seed), input = "00\n12\n34\n56\n78\n90\n"
  for _ in 0..20 { input.add("{(5 * rng.below(19)).zero_pad(2)}\n") }
  with_input(input, () => {
    for direction in ["", "r"] {
      run = "in out -n {shards} --samples 100 --replace -k 1{direction}"
      expect equal_ranges_in(report_of(run)) == equal_ranges_in(report_of("{run}n"))
    }
  })
}

test "under r, equal ranges see only a key's first 1,024 bytes" with scenarios {
  start = "k".repeat(each(1023, 1024))
  with_input("{start}0\n{start}00\n{start}0z\n{start}01\n", () => {
    expect equal_ranges_in(report_of("in out -n 2 -k 1r")) == ["100.00%", "2.000x"]
  })
}

// The sample has only "a" and "b" after the common start, and the step halfway between is "ab".
test "an upward step may reach beyond a key's 1,024th byte" with scenarios {
  start = "k".repeat(1023)
  with_input("{start}aa\n{start}aa\n{start}ab\n{start}ba\n", () => {
    expect equal_ranges_in(report_of("in out -n 2")) == ["0.00%", "1.000x"]
  })
}
