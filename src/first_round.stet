// The search's first round. Beside its own sample, it counts the simpler methods' keys, which
// measures those methods without another pass.
//
// Such a key is *made up* if it isn't one of the sampled splitters. It may be a step of equal key
// ranges, or just the start of a long sort key, so it may well be no record's key. Then it would be
// puzzling as a boundary in the report, and it's forgotten once its position is known.
import random { Rng }
import ./baselines
import ./samples
import ./search { Counted, Job }
import ./shortlists { Keeper, Stretch }
import ./splitters { Splitter }
import ./surveys { Proposal }

// The positions at which the simpler methods would have cut.
pub data Baselines { equal_ranges: List<Size>, one_shot: List<Size> }

pub fn run(job: Job, samples_per_shard: Size, edit rng: Rng) -> (Counted, Baselines) {
  Job { data, order, goals, .. } = job
  shards = goals.size + 1
  draws = min(shards * samples_per_shard, data.total_bytes)
  offsets = samples.random_offsets(data.total_bytes, draws, edit rng)
  sample = samples.draw(data, order, offsets)

  compared =
    baselines.equal_range_keys(sample, order, shards) + baselines.one_shot_keys(sample, shards)
  sampled = samples.first_splitters(data, order, offsets, sample)
  (counted, positions) = count(job, sampled, compared, edit rng)
  (counted, Baselines { equal_ranges: positions[..goals.size], one_shot: positions[goals.size..] })
}

// The counting pass. `sampled` is sorted and distinct, and spread over the whole file. It also
// returns the position of each of the `compared` keys.
pub fn count(
  job: Job,
  take sampled: List<Splitter>,
  compared: [List<u8>],
  edit rng: Rng,
) -> (Counted, List<Size>) {
  (keys, is_made_up) = merged(sampled, compared)
  gaps = keys.size + 1
  var keeper = Keeper.guessing(job.data, job.folder, 2 * gaps - 1, stretches(is_made_up), job.goals)
  spacing: Size? = search.mark_spacing(job.data.total_bytes, gaps)
  proposal = Proposal { keys, mark_spacings: List.filled(gaps, spacing) }
  survey = surveys.count(job.data, job.order, proposal, edit keeper, edit rng)

  var counted = Counted(job, survey, keeper)
  positions = compared.map(key => counted.survey.position_of(key))
  counted.survey = counted.survey.without_absent_keys(is_made_up)
  (counted, positions)
}

// Returns all of the keys, sorted and distinct, and which of them are made up.
fn merged(take sampled: List<Splitter>, compared: [List<u8>]) -> (List<Splitter>, List<Bool>) {
  made_up =
    compared.filter(key => not splitters.has_head(sampled, key)).sorted().map(splitters.held)
  var keys = sampled
  keys.extend(made_up)
  keys.sort_with((a, b) => a.head < b.head)  // It's stable, so long keys with one head stay sorted.
  keys.dedup()
  is_made_up = keys.map(key => splitters.has_head(made_up, key.head))
  (keys, is_made_up)
}

// The gaps that a shortlist may keep. Those on the two sides of a made-up key may become one, so
// they're kept or dropped together.
fn stretches(is_made_up: [Bool]) -> List<Stretch> {
  var found = List<Stretch>(), first: Size = 0
  for gap in 0..=is_made_up.size {
    if is_made_up.get(gap) == true { continue }
    found.push(Stretch { first, end: 2 * gap + 1 })
    first = 2 * gap + 2
  }

  found
}
