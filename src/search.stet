// Finds the boundaries, in rounds of sampling and counting.
//
// It always ends. A gap in which a boundary missed has a mark, whose key is counted in the next
// round, so the gap loses at least that key. (A very long key may take three rounds, as more of it
// is counted in each.) In practice a gap shrinks some twentyfold.
import io
import random { Rng }
import ./boundaries { Cut, Goal }
import ./dataset { Dataset }
import ./orders { Order }
import ./samples
import ./shortlists { Keeper, Shortlist, Stretch }
import ./splitters { Splitter }
import ./surveys { Proposal, Survey }

// How many marks an average gap gets. A target is likelier to be in a wide gap, which gets more.
const marks_per_gap = 16

// What one round achieved, with the keys that it sampled.
pub data Round { new_keys: Size, cuts: List<Cut> }

// `survey` is narrowed to the targets.
pub type Plan {
  pub readonly survey: Survey,
  pub readonly cuts: List<Size>,
  pub readonly rounds: List<Round>,
  pub readonly goals: ProofOnly<List<Goal>>,
} where cuts.is_sorted()
  claim @cuts.size == @goals.size, every cut in @cuts { surveys.is_in_no_gap(@survey.spans, cut) }
  claim every i, goal in @goals {
    @survey.spans.any(span => boundaries.is_settled(goal, span, @cuts[i]))
  }

// What every round works from. Its temporary files go in `folder`.
pub data Job { data: read Dataset, order: Order, goals: [Goal], folder: read io.Folder }

// What a counting pass found, and what it set aside for the next.
pub data Counted { survey: Survey, shortlist: Shortlist? }

pub fn Counted.new(job: Job, take survey: Survey, take keeper: Keeper?) -> Counted {
  shortlist = if take keeper is some(kept) {
    kept.finish(survey.spans, job.data.block_bytes)
  } else {
    none
  }

  Counted { survey, shortlist }
}

// Adds rounds to the one from first_round.stet, until no boundary misses.
pub fn refine(job: Job, take first: Counted, edit rng: Rng) -> Plan {
  claim if succeeds { result.goals == job.goals }

  var new_keys: Size = first.survey.keys.size, counted = first, rounds = List<Round>()
  var subset: Dataset? = none  // What the last pass read and marked, if it wasn't the input.
  loop {
    Counted { survey: whole, shortlist } = take counted
    survey = whole.narrowed_to(job.goals)
    cuts = job.goals.map(goal => survey.cut_for(goal))
    rounds.push(Round { new_keys, cuts })
    missed = missed_slots(job.goals, survey).map(slot => survey.spans[slot])
    if missed.is_empty() {
      return Plan { survey, cuts: cuts.map(cut => cut.at), rounds, goals: proof_only(job.goals) }
    }

    proposal = sample_again(source_of(job, subset), job.order, job.goals, survey)
    new_keys = proposal.keys.size - survey.keys.size
    if samples.may_draw_long(proposal.keys) {
      subset = none  // A long splitter is read at its mark, which must therefore be in the input.
    } else if take shortlist is some(list) and list.covering(missed) is some(records) {
      subset = records
    }

    bytes = missed.sum(gap => gap.end - gap.start)
    counted = count_again(job, source_of(job, subset), survey, proposal, bytes, edit rng)
  }
}

fn source_of(job: Job, subset: Dataset?) -> read Dataset {
  if subset is some(records) { records } else { job.data }
}

fn missed_slots(goals: [Goal], survey: Survey) -> List<Size> {
  claim if result.is_empty() {
    every goal in goals { survey.cut_for(goal).kind is not :missed }
  }

  missed = goals.filter(goal => survey.cut_for(goal).kind is :missed)
  var slots = missed.map(goal => survey.slot_at(goal.target))
  slots.dedup()
  slots
}

// A later round's counting pass. `source` has at least the records of the missed gaps.
fn count_again(
  job: Job,
  source: Dataset,
  earlier: Survey,
  take proposal: Proposal,
  missed_bytes: Size,
  edit rng: Rng,
) -> Counted {
  var stretches = List<Stretch>()
  for gap, spacing in proposal.mark_spacings {
    if spacing is not none { stretches.push(Stretch { first: 2 * gap, end: 2 * gap + 1 }) }
  }

  var keeper = if samples.may_draw_long(proposal.keys) {
    none
  } else {
    Keeper.of_known(source, job.folder, 2 * proposal.keys.size + 1, stretches, missed_bytes)
  }

  counted = surveys.count(source, job.order, proposal, edit keeper, edit rng)
  survey = counted.completed_from(earlier) else fail job.data.changed()
  Counted(job, survey, keeper)
}

// Proposes the survey's keys again, and new ones from each gap in which a boundary missed.
fn sample_again(data: Dataset, order: Order, goals: [Goal], survey: Survey) -> Proposal {
  var is_missed = List.filled(survey.spans.size, false)
  for slot in missed_slots(goals, survey) { is_missed[slot] = true }

  offsets = survey.marks.filter(mark => is_missed[mark.slot]).map(mark => mark.offset)
  sample = samples.draw_again(data, order, offsets, survey.keys)

  var keys = List<Splitter>(), mark_spacings = List<Size?>(), taken: Size = 0
  for gap in 0..=survey.keys.size {
    is_last = gap == survey.keys.size
    inside =
      sample[taken..].partition_point(key => is_last or key.is_before(survey.keys[gap], data))
    span = survey.spans[2 * gap]

    // A marked record's key is in its gap, unless the file has been rewritten since it was counted.
    if is_missed[2 * gap] != (inside > 0) { fail data.changed() }
    if inside > 0
        and keys.last() is some(previous)
        and not previous.is_before(sample[taken], data) {
      fail data.changed()
    }

    spacing: Size? = if inside > 0 { mark_spacing(span.end - span.start, inside + 1) } else { none }
    mark_spacings.grow_by(inside + 1, spacing)
    keys.extend(sample[taken..taken + inside])
    if not is_last { keys.push(survey.keys[gap]) }
    taken += inside
  }

  Proposal { keys, mark_spacings }
}

pub fn mark_spacing(bytes: Size, gaps: Size) -> Size { bytes / (gaps * marks_per_gap) }
