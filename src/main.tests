// The command line. The other tests that run the real main are in end_to_end/, by subject.
import server/scenarios { CommandResult, read_file, run_command }

// Runs `scene` on a machine that has the program, and this input in the file "in".
pub fn with_input(input: [u8], scene: fn()) {
  scenarios.run(main, autostart: false, files: [("in", input)], scene)
}

test "a wrong option exits with 2" with scenarios {
  with_input("a\n", () => {
    for options in [
      "-n 0", "-e 100.1", "-e=-1", "-k=-1", "-t ab", "-t é", "--samples 0", "--memory lots",
      "--memory 15",
    ] {
      expect run_command("in out {options}").exit_code == 2
    }

    expect read_file("out/shards/part-00") is none
  })
}

test "a wrong key exits with 2, names --key and makes nothing" with scenarios {
  with_input("1\t2\n", () => {
    run = run_command("in out -k 1n --key={each("2x", "2nn", "2rnr", "n", "", "4294967296n")}")
    expect run.exit_code == 2 and run.stdout.is_empty() and run.stderr.contains("--key")
    expect run_command("out other").stderr.contains("no such file or folder")
  })
}

test "--memory needs a byte for each shard" with scenarios {
  with_input("a\n", () => {
    run = run_command("in out -n 3 -k 2 --memory 2")
    expect run.exit_code == 2 and run.stdout.is_empty() and run.stderr.contains("--memory")
  })
}

test "--replace takes no value" with scenarios {
  with_input("a\n", () => {
    expect run_command("in out --replace{each("=yes", "=false", " no")}").exit_code == 2
    expect run_command("--help").stdout.contains("--replace ")
  })
}

test "a file that can't be used exits with 1" with scenarios {
  with_input("a\n", () => {
    expect run_command("missing out") == CommandResult {
      exit_code: 1,
      stderr: "even-shards: \"missing\": no such file or folder\n",
    }

    expect run_command("in in").exit_code == 1
    expect run_command("in out").exit_code == 0
    expect run_command("in out").exit_code == 1
    expect read_file("in") == "a\n"
  })
}
