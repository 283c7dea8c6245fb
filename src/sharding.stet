// One whole run: sample, refine and scatter.
import random
import ./boundaries { Goal, ShardCount, Tolerance }
import ./dataset { Dataset }
import ./records { KeyField }
import ./samples
import ./scatter
import ./search { Plan }
import ./shard_files { ShardSize }

pub type SampleCount = Int where 1 <= it < 1 << 31, "must be from 1 to 2147483647"

pub data Settings {
  field: KeyField,
  shards: ShardCount,
  tolerance: Tolerance,
  samples_per_shard: SampleCount,
  memory_bytes: Int,
  seed: Int,
} where memory_bytes >= shards

pub fn run(data: Dataset, out: Path, settings: Settings) -> List<ShardSize> {
  Settings { field, shards, tolerance, memory_bytes, .. } = settings

  // The search is inside the save, so that an output that can't be used is noticed first.
  shard_files.save_with(out, shards, memory_bytes, (edit writer) => {
    goals =
      List.filled_by(shards - 1, i => boundaries.goal(data.total_bytes, shards, i + 1, tolerance))
    scatter.scatter(data, field, find_plan(data, goals, settings), edit writer)
  })
}

fn find_plan(data: Dataset, goals: [Goal], settings: Settings) -> Plan {
  var rng = random.new(settings.seed)
  draws = min(settings.shards * settings.samples_per_shard, data.total_bytes)
  sample =
    samples.draw(data, settings.field, samples.random_offsets(data.total_bytes, draws, edit rng))
  first = search.first_survey(data, settings.field, sample.map(drawn => drawn.key), edit rng)
  search.refine(data, settings.field, goals, first, edit rng)
}
