// However FILE and DIR are spelled or linked, a run works and spares its input.
import file_details
import io
import system { any_path }
import server/scenarios { CommandResult, read_file, run_command, write_file }
import ../main { with_input }
import ./runs { expect_refusal, files_in, names_in, report_of, saved_report }

// What a user sees of a first run into DIR, of one that's refused, and of two with --replace.
fn runs_into(dir: Str) -> List<(CommandResult, List<(Text, List<u8>)>)> {
  commands = [
    "in {dir} -n 2",
    "in {dir}",
    "in {dir} -n 3 --replace",
    "top/out/shards/part-0 {dir} --replace",
  ]

  commands.map(command => (run_command(command), files_in("top")))
}

fn make_link(target: Str, at: Str) { file_details.make_symlink(any_path(target), any_path(at)) }

const places: List<Text> = [
  "top/away", "top/out", "top/out/shards-old", "top/out/shards", "top/out/shards/deep",
  "top/out/.unfinished-shards",
]

// Puts a link in `place` that leads to a file or to its folder, and returns the file's new path.
fn link_from(place: Str, name: Str, file: Str, is_to_folder: Bool, is_absolute: Bool) -> Text {
  (folder, some(last)) = file.cut_last('/') else panic("no folder")
  start = if is_absolute { "/here/" } else { "../".repeat(place.count("/") + 1) }
  io.make_folders(any_path(place))
  make_link("{start}{if is_to_folder { folder } else { file }}", "{place}/{name}")
  if is_to_folder { "{place}/{name}/{last}" } else { "{place}/{name}" }
}

fn is_removable(path: Str) -> Bool {
  "{path}/".contains("out/shards/") or path.contains("out/.unfinished-shards")
}

test "a DIR that ends in /. is cut into, whether or not it exists" with scenarios {
  with_input("", () => {
    write_file("in.tsv", "b\t1\na\t2\nd\t3\nc\t4\nf\t5\ne\t6\n")
    expect report_of("in.tsv work/. -n 3") == saved_report("dot-first")
    expect report_of("in.tsv work/. -n 2 -k 2nr --replace") == saved_report("dot-replaced")
    refused = run_command("work/shards/part-1 work/. -n 2 --replace")
    expect refused.exit_code == 2 and refused.stdout == "" and refused.stderr.contains("--replace")
    expect report_of("work/shards/part-1 look/deeper/. -n 3") == saved_report("dot-part")
  })
}

test "every spelling of DIR does the same" with scenarios {
  (start, middle) = (each("", "./", "/here/", "../here/./"), each("/", "//", "/./"))
  end = each("/", "/.", "/./", "/./.", "//.", "/.//.")
  with_input("c\nb\nd\na\n", () => {
    plain = runs_into("top/out")
    expect plain.map(run => run.0.exit_code) == [0, 1, 0, 2]
    io.remove_tree("top")
    for i, (run, files) in runs_into("{start}top{middle}out{end}") {
      expect (run.exit_code, run.stdout) == (plain[i].0.exit_code, plain[i].0.stdout)
      expect files == plain[i].1
    }
  })
}

test "a final /. changes no message" with scenarios {
  with_input("a\n", () => {
    expect run_command("in out").exit_code == 0
    for dir in ["out", "in", "in/below", "missing/../other"] {
      refused = run_command("in {dir}")
      expect refused.exit_code == 1 and run_command("in {dir}{each("/.", "/./.")}") == refused
    }
  })
}

test "an input among a killed run's leftovers isn't removed" with scenarios {
  with_input("", () => {
    input = "out/.unfinished-shards/part-0"
    write_file(input, "b\na\nd\nc\n")
    expect_refusal(
      "{input} out -n 2",
      2,
      "FILE is among a killed run's unfinished shards, which would be removed (see --help)",
    )

    expect report_of("{input} saved -n 1") == saved_report("rescued")
    expect read_file(input) == "b\na\nd\nc\n"
  })
}

test "an input with the unfinished shards' name stays, even if it's a link" with scenarios {
  with_input("b\na\n", () => {
    io.make_folders("out")
    draft = "out/.unfinished-shards"
    if each(false, true) { make_link("../in", draft) } else { write_file(draft, "b\na\n") }
    expect run_command("{draft} out").exit_code == 2
    expect io.read_text("out/.unfinished-shards") == "b\na\n"
  })
}

test "--replace never removes the input" with scenarios {
  with_input("b\na\n", () => {
    expect run_command("in out -n 2").exit_code == 0
    write_file("out/shards/sorted/all", "a\nb\n")
    write_file("out/shards-old/part-0", "a\n")
    for input in ["out/shards/part-0", "out/shards/sorted/all", "out/shards-old/../shards/part-1"] {
      expect_refusal(
        "{input} out --replace",
        2,
        "FILE is in DIR/shards, so --replace would remove it (see --help)",
      )
    }

    expect run_command("out/shards-old/part-0 out -n 1 --replace").exit_code == 0
    expect names_in("out") == ["shards-old/part-0", "shards/part-0"]
  })
}

test "a dataset that's linked into DIR is cut, and the link stays" with scenarios {
  (link, target, input) = each(
    ("work/in", "../data/in", "work/in"),
    ("work/in", "/here/data/in", "work/in"),
    ("work/dd", "../data", "work/dd/in"),
  )

  with_input("", () => {
    write_file("data/in", "b\t1\na\t2\nd\t3\nc\t4\n")
    io.make_folders("work")
    make_link(target, link)
    direct = run_command("data/in direct -n 2")
    expect direct.exit_code == 0 and run_command("{input} work -n 2") == direct
    expect files_in("work/shards") == files_in("direct/shards")
    expect file_details.link_target(any_path(link)) == target.bytes
  })
}

test "however FILE is linked, it's cut unless it or a link to it would be removed" with scenarios {
  set_time_limit(120s)
  (home, middle, start) = (each(places), each(places), each(places))
  (first_is_to_folder, second_is_to_folder) = (each(false, true), each(false, true))
  is_absolute = each(false, true)
  with_input("b\na\n", () => {
    direct = run_command("in direct -n 2")
    write_file("top/out/shards/part-0", "earlier\n")
    write_file("{home}/data", "b\na\n")
    make_link("top/out", "also-out")
    inner = link_from(middle, "inner", "{home}/data", first_is_to_folder, is_absolute)
    input = link_from(start, "outer", inner, second_is_to_folder, not is_absolute)
    before = files_in("top")

    run = run_command("{input} {if is_absolute { "also-out" } else { "top/out" }} -n 2 --replace")
    expect io.read_text(any_path(input)) == "b\na\n"
    if [home, middle, start].any(place => is_removable(place)) {
      expect run.exit_code == 2 and files_in("top") == before
    } else {
      expect run == direct and files_in("top/out/shards") == files_in("direct/shards")
      expect files_in("top").filter(file => not is_removable(file.0))
        == before.filter(file => not is_removable(file.0))
    }
  })
}

test "a link in DIR never leads a write out of it" with scenarios {
  (name, option) = (each("shards", ".unfinished-shards"), each("", " --replace"))
  with_input("b\na\n", () => {
    write_file("away/part-0", "mine\n")
    io.make_folders("out")
    make_link(each("../away", "../away/part-0", "../away/new"), "out/{name}")
    expect run_command("in out -n 2{option}").exit_code == if name == "shards" { 1 } else { 0 }
    expect io.list_names("away") == ["part-0"] and read_file("away/part-0") == "mine\n"
  })
}
