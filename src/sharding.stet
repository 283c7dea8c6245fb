// One whole run: sample, refine and scatter.
import io
import random
import ./boundaries { ShardCount, Tolerance }
import ./dataset { Dataset }
import ./first_round { Baselines }
import ./orders { Order }
import ./output
import ./scatter
import ./search { Job, Plan }
import ./shard_files { ShardSize }

pub type SampleCount = Int where 1 <= it < 1 << 31, "must be from 1 to 2147483647"

pub data Settings {
  order: Order,
  shards: ShardCount,
  tolerance: Tolerance,
  samples_per_shard: SampleCount,
  memory_bytes: Int,
  seed: Int,
  may_replace: Bool = false,
} where memory_bytes >= shards

pub data Outcome { baselines: Baselines, plan: Plan, shards: List<ShardSize> }

pub fn run(data: Dataset, out: Path, settings: Settings) -> Outcome {
  Settings { shards, memory_bytes, may_replace, .. } = settings

  // The search is inside the save, so that an output that can't be used is noticed first.
  output.save_with(out, shards, memory_bytes, may_replace, (edit writer) => {
    (baselines, plan) = find_boundaries(data, writer.folder, settings)
    _ = scatter.scatter(data, settings.order, plan, edit writer)
    Outcome { baselines, plan, shards: writer.sizes() }
  })
}

fn find_boundaries(data: Dataset, folder: io.Folder, settings: Settings) -> (Baselines, Plan) {
  claim if succeeds {
    result.1.goals.size == settings.shards - 1 and every i, goal in result.1.goals {
      goal == boundaries.goal(data.total_bytes, settings.shards, i + 1, settings.tolerance)
    }
  }

  Settings { order, shards, tolerance, .. } = settings
  goals =
    List.filled_by(shards - 1, i => boundaries.goal(data.total_bytes, shards, i + 1, tolerance))
  job = Job { data, order, goals, folder }
  var rng = random.new(settings.seed)
  (first, baselines) = first_round.run(job, settings.samples_per_shard, edit rng)
  (baselines, search.refine(job, first, edit rng))
}
