// One whole run: sample, refine and scatter.
import random
import ./baselines
import ./boundaries { ShardCount, Tolerance }
import ./dataset { Dataset }
import ./records { KeyField }
import ./samples
import ./scatter
import ./search { Plan }
import ./shard_files { ShardSize }

pub type SampleCount = Int where 1 <= it < 1 << 31, "must be from 1 to 2147483647"

pub data Settings {
  field: KeyField,
  shards: ShardCount,
  tolerance: Tolerance,
  samples_per_shard: SampleCount,
  memory_bytes: Int,
  seed: Int,
} where memory_bytes >= shards

// The positions at which the simpler methods would have cut.
pub data Baselines { equal_ranges: List<Size>, one_shot: List<Size> }

pub data Outcome { baselines: Baselines, plan: Plan, shards: List<ShardSize> }

pub fn run(data: Dataset, out: Path, settings: Settings) -> Outcome {
  // The search is inside the save, so that an output that can't be used is noticed first.
  shard_files.save_with(out, settings.shards, settings.memory_bytes, (edit writer) => {
    (compared, plan) = find_boundaries(data, settings)
    scatter.scatter(data, settings.field, plan, edit writer)
    Outcome { baselines: compared, plan, shards: writer.sizes() }
  })
}

fn find_boundaries(data: Dataset, settings: Settings) -> (Baselines, Plan) {
  Settings { field, shards, tolerance, .. } = settings
  var rng = random.new(settings.seed)
  draws = min(shards * settings.samples_per_shard, data.total_bytes)
  offsets = samples.random_offsets(data.total_bytes, draws, edit rng)
  sample = samples.draw(data, field, offsets, [])

  // The first pass counts the equal ranges' keys too, which measures them without another pass.
  range_keys = baselines.equal_range_keys(sample, shards)
  sampled_keys = sample.map(drawn => drawn.key)
  var keys = sampled_keys + range_keys
  keys.sort()
  keys.dedup()
  first = search.first_survey(data, field, keys, edit rng)
  compared = Baselines {
    equal_ranges: range_keys.map(key => first.position_of(key)),
    one_shot: baselines.one_shot_keys(sample, shards).map(key => first.position_of(key)),
  }

  goals =
    List.filled_by(shards - 1, i => boundaries.goal(data.total_bytes, shards, i + 1, tolerance))

  // Most of the equal ranges' keys are made up, and would be puzzling as boundaries in the report.
  (compared, search.refine(data, field, goals, first.without_absent_keys(sampled_keys), edit rng))
}
