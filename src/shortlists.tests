import random
import system { FakeDisk }
import ./boundaries
import ./first_round
import ./helpers { order_of, temp_folder, with_job }
import ./search { Job, Plan }
import ./sort_keys { SortKey }
import ./splitters
import ./surveys

with Fs, Disk, FileInfo, FileControl = FakeDisk.new()

// How the keys come in the input.
table Arrangement {
  shuffled
  ascending
  descending
  drifting
  changes_at_the_end
}

const record_count = 4000

fn make_input(arrangement: Arrangement, seed: Int) {
  var rng = random.new(seed), text = ""
  for i in 0..record_count {
    key = match arrangement {
      :shuffled => if rng.chance(0.1) { 2000 } else { rng.below(8000) }
      :ascending => 2 * i
      :descending => 8000 - 2 * i
      :drifting => rng.below(7000) + i / 4
      :changes_at_the_end => rng.below(if i < record_count - 200 { 8000 } else { 100 })
    }

    text.add("{key.zero_pad(4)}\t{i}\n")
  }

  io.save("in", text)
}

fn goals_of(data: Dataset) -> List<Goal> {
  [1, 2].map(number => boundaries.goal(data.total_bytes, 3, number, 0))
}

fn count_first(job: Job, edit rng: random.Rng) -> search.Counted {
  made_up = List.filled_by(20, i => copy "{(400 * i + 50).zero_pad(4)}x".bytes)
  sampled = List.filled_by(80, i => splitters.held((100 * i).zero_pad(4).bytes))
  first_round.count(job, sampled, made_up, edit rng).0
}

// A file of one block gets no shortlist, so with that every round reads all of the input.
fn plan_with(block_bytes: Size) -> Plan {
  data = dataset.open("in", block_bytes)
  with_job(data, goals_of(data), (job, edit rng) => {
    search.refine(job, count_first(job, edit rng), edit rng)
  })
}

fn check_same_plan() {
  (quick, plain) = (plan_with(128), plan_with(1 << 20))
  expect quick.rounds.size > 1 and quick.rounds == plain.rounds
  expect quick.survey.keys == plain.survey.keys and quick.survey.spans == plain.survey.spans
  expect temp_folder().list_names().is_empty()
}

test "shortlists change no round, whatever the input's order" (
  arrangement: Arrangement,
  seed: u16,
) {
  set_time_limit(120s)
  make_input(arrangement, seed)
  check_same_plan()
}

test "the search does without a shortlist that can't be made or written" {
  make_input(:shuffled, 1)
  data = dataset.open("in", 128)
  folder = temp_folder()
  Disk.open.answer_next(:failed(:too_many))
  expect Keeper.of_known(data, folder, 1, [], 0) is none
  Fs.free_bytes = 100
  check_same_plan()
}

test "making a shortlist leaves the folder's files as they were" {
  make_input(:shuffled, 1)
  folder = temp_folder()
  for name in ["part-0", "shortlist-0"] { folder.save(name, "mine\n") }
  expect Keeper.of_known(dataset.open("in", 128), folder, 1, [], 0) is not none
  expect folder.list_names() == ["part-0", "shortlist-0"]
  expect folder.list_names().all(name => folder.read_text(name) == "mine\n")
}

test "a shortlist has the missed gaps of a shuffled input, and is refused if it lacks one" {
  arrangement = each(Arrangement.all)
  make_input(arrangement, 1)
  data = dataset.open("in", 128)
  goals = goals_of(data)
  search.Counted { survey, shortlist } = with_job(data, goals, count_first)

  gaps = goals
    .map(goal => survey.spans[survey.slot_at(goal.target)])
    .filter(span => span.contents is :gap)
  expect not gaps.is_empty()
  subset = if take shortlist is some(list) { list.covering(gaps) } else { none }
  expect (subset is not none) == (arrangement is :shuffled)
}

test "a gap is only covered by one span that has all of it" {
  io.save("in", "")
  for (start, end, is_covered) in [
    (10, 20, true),
    (31, 39, true),
    (9, 20, false),
    (10, 21, false),
    (10, 40, false),
  ] {
    complete = [10, 30].map(at => Span { start: at, end: at + 10, contents: :gap })
    list = Shortlist { records: dataset.open("in"), complete }
    expect (list.covering([Span { start, end, contents: :gap }]) is not none) == is_covered
  }
}

test "a search that comes to long keys goes back from its shortlist to the input" {
  set_time_limit(120s)
  var text = ""
  for i in 0..record_count {
    number = (i * 7919 % record_count * 2).zero_pad(4)
    key = if i % 500 == 499 { "2650{"x".repeat(2100)}{number}" } else { number }
    text.add("{key}\t{"y".repeat(34)}\n")
  }

  io.save("in", text)
  data = dataset.open("in", 4096)
  goals = [boundaries.goal(data.total_bytes, 100, 35, 0)]
  plan = with_job(data, goals, (job, edit rng) => {
    first = count_first(job, edit rng)
    expect first.shortlist is not none
    search.refine(job, first, edit rng)
  })

  keys = plan.survey.keys.map(key => key.read(data, 0, 9999).utf8_lossy())
  expect plan.survey.keys.any(key => key.is_long())
  expect keys.all(key => text.contains("{key}\t"))
}

test "a pass that meets a long sort key makes no shortlist" {
  size = each(2047, 2048)
  io.save("in", "{"a".repeat(size)}\n" + "z\n".repeat(5000))
  data = dataset.open("in", 4096)
  order = order_of("1r")
  var rng = random.new(1)
  var keeper = Keeper.of_known(data, temp_folder(), 3, [Stretch { first: 2, end: 3 }], size + 1)
  key = splitters.of_sort_key(SortKey(order, "z"), 0)
  proposal = surveys.Proposal { keys: [key], mark_spacings: [none, none] }
  survey = surveys.count(data, order, proposal, edit keeper, edit rng)
  kept = take keeper else panic("no keeper")
  expect (kept.finish(survey.spans, 4096) is none) == (size == 2048)
}
