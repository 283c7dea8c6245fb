import cli
import io
import settings
import system { Disk }
import ./boundaries { ShardCount }
import ./dataset
import ./orders { Order, SortField }
import ./output
import ./report
import ./shard_files { Writer }
import ./sharding { SampleCount, Settings }
import ./shortlists { Keeper }

// These claims cover the whole program, so new code can't replace or remove a file unnoticed.

// How files are changed. A path can come to mean another run's folder, so DIR is opened once, and
// every change is made through that open folder or a file in it.
claim before io.Folder.open_or_create(_) { io.Folder.open_or_create never called }

claim never uses files except [
  files.read,
  io.Folder.open_or_create,
  io.Folder.lock,
  io.Folder.make_folders,
  io.Folder.open_to_write,
  io.Folder.remove,
  io.Folder.remove_tree,
  io.Folder.rename_new,
  io.Folder.swap,
  io.Folder.sync,
  io.Folder.sync_all,
  io.File.write_at,
  io.File.resize,
  io.File.close,
  Disk.reserve,
]

// Who writes: only the shards' Writer and the shortlists' Keeper.
claim never uses io.Folder.open_to_write except [
  shard_files.open_files,
  Writer.flush,
  shortlists.make_unnamed_file,
]

claim never uses io.File.write_at except [Writer.flush, Keeper.flush]
claim never uses Disk.reserve except [Writer.reserve]
claim never uses io.File.resize except [Writer.finish]
claim never uses io.File.close except [Writer.flush, Writer.finish]
claim never uses io.Folder.sync_all except [Writer.finish]

// Who renames and removes. Each of these functions has claims of its own.
claim never uses io.Folder.rename_new except [output.Dir.publish]
claim never uses io.Folder.swap except [output.Dir.publish]
claim never uses io.Folder.remove_tree except [output.Dir.remove_draft]
claim never uses io.Folder.remove except [io.Folder.remove_tree, shortlists.make_unnamed_file]
claim never uses output.Dir.publish except [output.save_with]
claim never uses output.Dir.remove_draft except [output.save_with]

// Where: folders are renamed and removed only in the very DIR that the run has opened and locked.
claim before io.Folder.rename_new(folder, _, _) { is_locked(folder) }
claim before io.Folder.swap(folder, _, _) { is_locked(folder) }
claim before io.Folder.remove_tree(folder, _) { is_locked(folder) }

spec fn is_locked(folder: io.Folder) -> Bool {
  any io.Folder.open_or_create(_) returned opened { identical(opened, folder) }
    and any io.Folder.lock(locked, _, is_shared) returned _ {
      identical(locked, folder) and not is_shared
    }
}

// When: earlier shards are swapped out only if the command line has --replace, and removed only
// once that swap is synced.
claim before io.Folder.swap(_, _, _) {
  any cli.read<Options>(_, _, _, _, _) returned options { options.replace }
}

claim before io.Folder.remove_tree(_, _) {
  io.Folder.swap never returned true
    or after io.Folder.swap(_, _, _) returned true { io.Folder.sync returned _ }
}

const program = "even-shards"

// What a shell shows for a program that `| head` has cut short.
const closed_pipe_code = 141

// Cuts the lines of FILE into ordered shards of nearly equal bytes, in the new folder DIR/shards.
// A key's FIELD may be followed by n (numeric), r (reverse) or both. Each further -k breaks ties,
// as in -k 2nr -k 1.
data Options {
  input: cli.File,
  out: cli.File,
  shards: ShardCount = 16,    // how many shards to make
  tolerance: Percent = 1.0,   // how far a boundary may miss, in percent of an even shard
  key: List<Text>,            // a field to compare (1 by default), or 0 for the whole line
  delimiter: Delimiter?,      // the byte between fields, if it isn't a tab
  samples: SampleCount = 32,  // the first sample's size, for each shard
  memory: Text = "64M",       // the most that the shards' buffers may take in all
  seed: Int = 1,              // another seed draws other samples
  replace: Bool,              // replace the folder DIR/shards and all that's in it, if there is one
}

Options is cli.Cli {
  input as "FILE",
  out as "DIR",
  shards as "-n --shards N",
  tolerance as "-e --tolerance PERCENT",
  key as "-k --key FIELD",
  delimiter as "-t --delimiter CHAR",
  samples as "--samples N",
  memory as "--memory SIZE"
}

// With four places, a percentage's units are millionths.
type Percent = Decimal(4) where 0 <= it <= 100, "must be from 0 to 100"

type Delimiter = Text
  where it.size == 1 and it != "\n", "must be one ASCII character, and not a line feed"

fn sort_field_from(text: Str, delimiter: u8) -> SortField {
  SortField.parse(text, delimiter) else fail cli.invalid(
    program,
    "--key must be a number from 0 to 4294967295, which may be followed by n, r or both",
  )
}

fn settings_from(options: Options) -> Settings {
  memory_bytes = settings.SizeBase.binary.parse_size(options.memory)
    else fail cli.invalid(program, "--memory must be a size, such as 64M")
  if memory_bytes < options.shards {
    fail cli.invalid(program, "--memory must have at least a byte for each shard")
  }

  delimiter: u8 = if options.delimiter is some(text) { text[0] } else { '\t' }
  fields = options.key.map(text => sort_field_from(text, delimiter))
  Settings {
    order: Order {
      fields: if fields.is_empty() { [sort_field_from("1", delimiter)] } else { fields },
    },
    shards: options.shards,
    tolerance: options.tolerance.units,
    samples_per_shard: options.samples,
    memory_bytes,
    seed: options.seed,
    may_replace: options.replace,
  }
}

// "work/." is the folder "work". But a Path that ends so is invalid once a name is added to it.
fn folder_from(given: cli.File) -> Path {
  var folder = given.setting()
  while folder.ends_with("/.") {
    folder = folder.part_at(0, max(folder.size - 2, 1)) else panic("the cut is beside a slash")
  }

  "{folder}"
}

// Makes the shards, and returns the report.
fn run(input: Path, out: Path, chosen: Settings) -> Text {
  // Nothing is replaced unless the input was found to be safe from that, in this very DIR.
  claim before io.Folder.open_or_create(opened) { opened.display() == out.display() }
  claim before io.Folder.swap(_, _, _) {
    any output.check_input_is_safe(file, dir, may_replace) returned _ {
      may_replace and file.display() == input.display() and dir.display() == out.display()
    }
  }

  data = dataset.open(input)
  output.check_input_is_safe(input, out, chosen.may_replace)
  report.text(sharding.run(data, out, chosen), chosen.order, chosen.tolerance)
}

fn main() -> u8 {
  text = {
    options = cli.read<Options>(program)
    run(options.input.path(), folder_from(options.out), settings_from(options))
  } catch failure {
    return match failure {
      cli.Error(e) => cli.report(e)
      output.InputAtRisk(risk) => cli.report(cli.invalid(program, risk.message))
      io.Error(e) => io.report(1, "even-shards: {e}")
      output.SaveError(e) => io.report(1, "even-shards: {e}")
    }
  }

  io.write_stdout("{text}\n") catch e {
    if e.reason is :closed { return closed_pipe_code }
    return io.report(1, "even-shards: the shards are finished, but the report was lost: {e}")
  }

  0
}
