// Runs the program on a simulated machine, and reads back what it wrote. The other files in this
// folder have the tests, a subject to each. Those of the command line are in ../main.tests.
import server/scenarios { read_file_bytes, run_command, write_file }
import ../main { with_input }
import ../model

// The -k options for an order such as "2nr 1".
pub fn key_options(order: Str) -> Text { order.words().map(word => "-k {word}").join(" ") }

// Returns what a run prints. It has to succeed, with no message.
pub fn report_of(arguments: Str) -> Text {
  run = run_command(arguments)
  expect run.exit_code == 0 and run.stderr.is_empty()
  run.stdout
}

// Cuts this input, checks the three promises, and returns the report.
pub fn checked_cut(input: Str, shards: Int, order: Str, delimiter: Str = "\t") -> Text {
  var report = ""
  with_input(input, () => {
    option = if delimiter == "\t" { "" } else { " -t {delimiter}" }
    report = report_of("in out -n {shards} {key_options(order)}{option}")

    // The model only knows tabs, so it gets those for the delimiters.
    written = shards_in("out", shards).map(shard => shard.replace(delimiter, "\t"))
    model.check_shards(input.replace(delimiter, "\t"), written, 1, order)
  })

  report
}

// The run has to fail with this message, and leave the folder "out" as it was.
pub fn expect_refusal(arguments: Str, exit_code: Int, message: Str) {
  before = files_in("out")
  run = run_command(arguments)
  expect run.exit_code == exit_code and run.stdout.is_empty()
  expect run.stderr == "even-shards: {message}\n"
  expect files_in("out") == before
}

// A command for `with_earlier_shards`.
pub const replacing = "in out -n 2 --memory 6 --replace"

// How a message ends if the run leaves unfinished shards.
pub const by_hand = "; remove \"out/.unfinished-shards\" by hand"

pub fn with_earlier_shards(scene: fn()) {
  with_input("c\nb\nd\na\n", () => {
    write_file("out/notes", "mine\n")
    expect run_command("in out -n 3").exit_code == 0
    write_file("out/shards/sorted/all", "a\nb\n")
    scene()
  })
}

pub fn shards_in(folder: Str, count: Int) -> List<List<u8>> {
  List.filled_by(count, shard => {
    name = "{folder}/shards/part-{shard.zero_pad(if count > 10 { 2 } else { 1 })}"
    read_file_bytes(name) else panic("{name} is missing")
  })
}

// The files below a folder, with their contents, in order of their names.
pub fn files_in(folder: Str) -> List<(Text, List<u8>)> {
  scenarios.main_host()
    .edit_disk(disk => {
      disk.files.filter_map((path, bytes) => (Text(try path.strip_prefix("{folder}/")), bytes))
    })
    .sorted()
}

pub fn names_in(folder: Str) -> List<Text> { files_in(folder).map(file => file.0) }

// Where a report says that the shards start.
pub fn starts_in(report: Str) -> List<Text> {
  rows = report.lines().filter(line => line.starts_with("part-"))
  rows.filter_map(row => Text(try row.words_n(5).get(4)))
}

const saved_reports = embed "reports/"

// All of a report, from reports/NAME.txt. A test spells out just the part that it's about.
pub fn saved_report(name: Str) -> Text {
  (_, text) = saved_reports.first_where(file => file.0 == "{name}.txt") else panic("no {name}.txt")
  text.utf8_lossy()
}
