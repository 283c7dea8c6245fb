// Finds the boundaries, in rounds of sampling and counting.
//
// It always ends. A gap in which a boundary missed has a mark, whose key is counted in the next
// round, so the gap loses at least that key. (A very long key may take a few rounds, as more of it
// is counted in each.) In practice a gap shrinks some twentyfold.
import random { Rng }
import ./boundaries { Cut, Goal }
import ./dataset { Dataset }
import ./records { KeyField }
import ./samples
import ./surveys { Proposal, Survey }

// How many marks an average gap gets. A target is likelier to be in a wide gap, which gets more.
const marks_per_gap = 16

// What one round achieved, with the keys that it sampled.
pub data Round { new_keys: Size, cuts: List<Cut> }

// `survey` is narrowed to the targets, and none of the cuts is missed.
pub data Plan { survey: Survey, cuts: List<Size>, rounds: List<Round> }

// The first round's counting pass. These sorted, distinct keys are spread over the whole file.
pub fn first_survey(
  data: Dataset,
  field: KeyField,
  take keys: List<List<u8>>,
  edit rng: Rng,
) -> Survey {
  gaps = keys.size + 1
  spacing: Size? = mark_spacing(data.total_bytes, gaps)
  surveys.count(data, field, Proposal { keys, mark_spacings: List.filled(gaps, spacing) }, edit rng)
}

// Adds rounds until no boundary misses.
pub fn refine(
  data: Dataset,
  field: KeyField,
  goals: [Goal],
  take first: Survey,
  edit rng: Rng,
) -> Plan {
  var new_keys: Size = first.keys.size, survey = first, rounds = List<Round>()
  loop {
    survey = survey.narrowed_to(goals)
    cuts = goals.map(goal => survey.cut_for(goal))
    rounds.push(Round { new_keys, cuts })
    if not cuts.any(cut => cut.kind is :missed) {
      return Plan { survey, cuts: cuts.map(cut => cut.at), rounds }
    }

    proposal = sample_again(data, field, goals, survey)
    new_keys = proposal.keys.size - survey.keys.size
    survey = surveys.count(data, field, proposal, edit rng)
  }
}

// Proposes the survey's keys again, and new ones from each gap in which a boundary missed.
fn sample_again(data: Dataset, field: KeyField, goals: [Goal], survey: Survey) -> Proposal {
  var is_missed = List.filled(survey.spans.size, false)
  for goal in goals {
    if survey.cut_for(goal).kind is :missed { is_missed[survey.slot_at(goal.target)] = true }
  }

  offsets = survey.marks.filter(mark => is_missed[mark.slot]).map(mark => mark.offset)
  sample = samples.draw(data, field, offsets, survey.keys)

  var keys = List<List<u8>>(), mark_spacings = List<Size?>(), taken: Size = 0
  for gap in 0..=survey.keys.size {
    is_last = gap == survey.keys.size
    inside = sample[taken..].partition_point(drawn => is_last or drawn.key < survey.keys[gap])
    span = survey.spans[2 * gap]

    // A marked record's key is in its gap, unless the file has been rewritten since it was counted.
    if is_missed[2 * gap] != (inside > 0) { fail data.changed() }
    if inside > 0 and keys.last() is some(previous) and previous == sample[taken].key {
      fail data.changed()
    }

    spacing: Size? = if inside > 0 { mark_spacing(span.end - span.start, inside + 1) } else { none }
    mark_spacings.grow_by(inside + 1, spacing)
    for drawn in sample[taken..taken + inside] { keys.push(drawn.key) }
    if not is_last { keys.push(survey.keys[gap]) }
    taken += inside
  }

  Proposal { keys, mark_spacings }
}

fn mark_spacing(bytes: Size, gaps: Size) -> Size { bytes / (gaps * marks_per_gap) }
