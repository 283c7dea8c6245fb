// One whole run: sample, refine and scatter.
import io
import random
import ./baselines
import ./boundaries { ShardCount, Tolerance }
import ./dataset { Dataset }
import ./orders { Order }
import ./samples
import ./scatter
import ./search { Job, Plan }
import ./shard_files { ShardSize }
import ./splitters

pub type SampleCount = Int where 1 <= it < 1 << 31, "must be from 1 to 2147483647"

pub data Settings {
  order: Order,
  shards: ShardCount,
  tolerance: Tolerance,
  samples_per_shard: SampleCount,
  memory_bytes: Int,
  seed: Int,
  may_replace: Bool = false,
} where memory_bytes >= shards

// The positions at which the simpler methods would have cut.
pub data Baselines { equal_ranges: List<Size>, one_shot: List<Size> }

pub data Outcome { baselines: Baselines, plan: Plan, shards: List<ShardSize> }

pub fn run(data: Dataset, out: Path, settings: Settings) -> Outcome {
  Settings { shards, memory_bytes, may_replace, .. } = settings

  // The search is inside the save, so that an output that can't be used is noticed first.
  shard_files.save_with(out, shards, memory_bytes, may_replace, (edit writer) => {
    (compared, plan) = find_boundaries(data, writer.folder, settings)
    _ = scatter.scatter(data, settings.order, plan, edit writer)
    Outcome { baselines: compared, plan, shards: writer.sizes() }
  })
}

fn find_boundaries(data: Dataset, folder: io.Folder, settings: Settings) -> (Baselines, Plan) {
  claim if succeeds {
    result.1.goals.size == settings.shards - 1 and every i, goal in result.1.goals {
      goal == boundaries.goal(data.total_bytes, settings.shards, i + 1, settings.tolerance)
    }
  }

  Settings { order, shards, tolerance, .. } = settings
  var rng = random.new(settings.seed)
  draws = min(shards * settings.samples_per_shard, data.total_bytes)
  offsets = samples.random_offsets(data.total_bytes, draws, edit rng)
  sample = samples.draw(data, order, offsets)

  // The first pass counts the simpler methods' keys too, which measures them without another pass.
  range_keys = baselines.equal_range_keys(sample, order, shards)
  one_shot_keys = baselines.one_shot_keys(sample, shards)
  var keys = samples.first_splitters(data, order, offsets, sample)
  made_up = (range_keys + one_shot_keys).filter(key => not splitters.has_head(keys, key)).sorted()
  keys.extend(made_up.map(splitters.held))
  keys.sort_with((a, b) => a.head < b.head)  // It's stable, so long keys with one head stay sorted.
  keys.dedup()

  goals =
    List.filled_by(shards - 1, i => boundaries.goal(data.total_bytes, shards, i + 1, tolerance))
  job = Job { data, order, goals, folder }
  var first = search.first_survey(job, keys, made_up, edit rng)
  compared = Baselines {
    equal_ranges: range_keys.map(key => first.survey.position_of(key)),
    one_shot: one_shot_keys.map(key => first.survey.position_of(key)),
  }

  // Made-up keys would be puzzling as boundaries in the report.
  first.survey = first.survey.without_absent_keys(made_up)
  (compared, search.refine(job, first, edit rng))
}
