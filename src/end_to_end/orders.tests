// Choosing a key: fields, numbers and reverse.
import random
import server/scenarios { read_file, run_command }
import ../main { with_input }
import ../model
import ../order_model
import ./inputs { Shards }
import ./runs { checked_cut, key_options, report_of, saved_report, shards_in, starts_in }

test "the key can be any field, or the whole line" with scenarios {
  with_input("b,1\na,4\na,3\na,2\n", () => {
    expect run_command("in second -n 2 -t , -k 2").exit_code == 0
    expect read_file("second/shards/part-0") == "b,1\na,2\n"
    expect run_command("in whole -n 2 -t , -k 0").exit_code == 0
    expect read_file("whole/shards/part-0") == "a,3\na,2\n"
  })
}

test "a missing field is empty, and a carriage return is part of its field" with scenarios {
  with_input("ann\tred\nbo\ncy\tblue\r\ndi\tblue\ned\tgreen\nflo\tamber", () => {
    expect report_of("in out -n 3 -k 2 --memory 3") == saved_report("ragged")
    expect shards_in("out", 3).map(shard => shard.utf8_lossy())
      == ["bo\nflo\tamber\n", "cy\tblue\r\ndi\tblue\n", "ann\tred\ned\tgreen\n"]
  })
}

test "ids are cut by their values" with scenarios {
  input = "10\tab\n9\tabc\n100\ta\n2\tabc\n-3\tab\n30\tab\n1\tabc\n-20\ta\n11\tab\n"
  report = checked_cut(input, 3, "1n")
  expect starts_in(report) == ["at 2", "at 11"]
  expect report == saved_report("ids")
}

test "word counts are cut by highest count, and then by word" with scenarios {
  input = "owl\t1\nthe\t120\ncat\t9\nant\t1\nand\t30\nelk\t1\ndog\t9\nbee\t1\nyak\t1\nfox\t1\n"
  report = checked_cut(input, 3, "2nr 1")
  expect starts_in(report) == [`at 9, "dog"`, `at 1, "elk"`]
  expect report == saved_report("word-counts")
}

test "one number is one key, however it's spelled" with scenarios {
  input = "007\ta\n7.0\tb\n12\tcc\n7\tddd\n 7.\te\n7kg\tf\n3\tggg\n07\thh\n"
  report = checked_cut(input, 2, "1n")
  expect starts_in(report) == ["inside 7, which is divided"]
  expect report == saved_report("sevens")
}

test "a field that isn't a number is 0" with scenarios {
  input = "a,n/a\nb,-0.0\nc\nd,+5\ne,-.50\nf,\ng,1e3\nh,-1.5\ni,0\nj,02.50\nk,-3\n"
  report = checked_cut(input, 3, "2n", ",")
  expect starts_in(report) == ["at 0", "inside 0, which is divided"]
  expect report == saved_report("not-numbers")
}

test "numbers beyond 64 bits are told apart" with scenarios {
  input = "18446744073709551617\n18446744073709551615\n5\n18446744073709551616\n"
  report = checked_cut(input, 3, "0n")
  expect starts_in(report) == ["at 18446744073709551616", "after 18446744073709551616"]
  expect report == saved_report("huge-numbers")
}

test "r reverses only its own field" with scenarios {
  input = "a\t10\nab\t2\nd\t33\na\t-1\nab\t1\na\t09\na\t9.\nab\t3\n\t700\n"
  report = checked_cut(input, 3, "1r 2n")
  expect starts_in(report) == [`at "ab", 3`, `at "a", 9`]
  expect report == saved_report("reversed-names")
}

test "the promises hold for long fields in every order" (shards: Shards, seed: u16) with scenarios {
  set_time_limit(120s)
  var rng = random.new(seed), input = List<u8>()
  lines = List.filled_by(16, _ => order_model.make_long_line(edit rng))
  for _ in 0..24 {
    input.extend(concat([lines[rng.below(1 + rng.below(16))], "\n"]))
  }

  order = order_model.make_order(edit rng)
  with_input(input, () => {
    options = "-n {shards} -e 0 --samples 1 --seed {seed} {key_options(order)}"
    expect run_command("in out {options}").exit_code == 0
    model.check_shards(input, shards_in("out", shards), 0, order)
  })
}
