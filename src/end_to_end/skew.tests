// The three promises, however common or long the keys are.
import random
import server/scenarios { run_command, write_file }
import ../main { with_input }
import ../model
import ./inputs { Records, Shards, Skew, make_input }
import ./runs { report_of, saved_report, shards_in, starts_in }

test "the spec's promises hold for every kind of skew" (shards: Shards, records: Records, seed: u16)
    with scenarios {
  set_time_limit(120s)
  with_input("", () => {
    var rng = random.new(seed)
    for skew in Skew.all {
      input = make_input(skew, records, edit rng)
      percent = [0, 1, 10, 60, 100][rng.below(5)]
      options = "-n {shards} -e {percent} --samples {1 + rng.below(3)} --memory 1K --seed {seed}"
      write_file("in", input)
      expect run_command("in {skew.name} {options}").exit_code == 0
      model.check_shards(input, shards_in(skew.name, shards), percent)
    }
  })
}

test "a common key is divided only if the tolerance calls for it" with scenarios {
  with_input("m\na\nm\nz\nm\nm\nb\nm\ny\nm\nx\nm\nm\nw\nm\nv\n", () => {
    exact = report_of("in out -n 2 -e 0")
    expect starts_in(exact) == [`inside "m", which is divided`]
    expect exact == saved_report("hot-key-divided")

    loose = report_of("in wide -n 2 -e 25")
    expect starts_in(loose) == [`after "m"`]
    expect loose == saved_report("hot-key-whole")
  })
}

test "with too few records, some shards are empty" with scenarios {
  with_input("pear\nfig\n", () => {
    expect report_of("in out -n 4") == saved_report("two-records")
    expect shards_in("out", 4) == [[], "fig\n".bytes, [], "pear\n".bytes]
  })
}

test "an empty file makes empty shards" with scenarios {
  shards = each(2, 3)
  with_input("", () => {
    expect report_of("in out -n {shards}")
      == "Cut 0 records and 0 bytes into {shards} shards, in 2 passes.\n"
    expect shards_in("out", shards).all(shard => shard.is_empty())
  })
}

test "keys that only differ after thousands of bytes are told apart, and divided" with scenarios {
  input = "cbbbbabbbbbd".chars.map(last => "{"k".repeat(2000)}{last}\n").join("")
  with_input(input, () => {
    expect run_command("in out -n 4 -e 0").exit_code == 0
    model.check_shards(input, shards_in("out", 4), 0)
  })
}

test "keys that are too long to hold are cut as others are" (shards: Shards, seed: u16)
    with scenarios {
  set_time_limit(120s)
  var rng = random.new(seed), input = ""
  for number in 0..60 {
    start = "k".repeat([1, 1023, 1024, 2047, 2048, 2049, 2049, 5000, 5000][rng.below(9)])
    input.add("{start}{["", "a", "m", "m", "m", "{number}"][rng.below(6)]}\t{number}\n")
  }

  with_input(input, () => {
    expect run_command("in out -n {shards} -e 0 --samples 1 --seed {seed}").exit_code == 0
    model.check_shards(input, shards_in("out", shards), 0)
  })
}
