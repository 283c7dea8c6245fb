import io
import system { FakeDisk }
import ./first_round
import ./helpers { with_job }

with Fs, Disk, FileInfo, FileControl = FakeDisk.new()

// Starts from no keys at all, which is the worst that a first sample could do.
fn plan_for(text: Str, shards: Int, tolerance: Int) -> Plan {
  Fs.files["in"] = text.bytes
  goals = List.filled_by(shards - 1, i => boundaries.goal(text.size, shards, i + 1, tolerance))
  with_job(dataset.open("in"), goals, (job, edit rng) => {
    refine(job, first_round.count(job, [], [], edit rng).0, edit rng)
  })
}

// Every number below 10,000, shuffled, in five bytes each.
fn distinct_keys() -> Text {
  List.filled_by(10_000, i => "{(i * 7919 % 10_000).zero_pad(4)}\n").join("")
}

test "with no tolerance, a few rounds find the exact boundaries" {
  plan = plan_for(distinct_keys(), 4, 0)
  expect plan.cuts == [12_500, 25_000, 37_500]
  expect 3 <= plan.rounds.size <= 6
}

test "a looser tolerance takes fewer rounds" {
  expect plan_for(distinct_keys(), 4, 200_000).rounds.size
    < plan_for(distinct_keys(), 4, 0).rounds.size
}

test "only the gaps in which a boundary missed are sampled again" {
  Fs.files["in"] = "a\nb\nc\nd\ne\nf\ng\nh\ni\n".bytes
  data = dataset.open("in")
  goals = [Goal { target: 5, low: 4, high: 6 }, Goal { target: 12, low: 11, high: 13 }]
  survey = with_job(data, goals, (job, edit rng) => {
    first_round.count(job, [splitters.held("d".bytes)], [], edit rng).0.survey
  })

  proposal = sample_again(data, Order {}, goals, survey)
  expect proposal.keys.map(key => key.head).join(" ".bytes) == "d e f g h i".bytes
  expect proposal.mark_spacings.map(spacing => spacing is none) == [true] + List.filled(6, false)

  // Here the marked records no longer have the keys that were counted.
  io.open_to_write("in").write_at(8, each("a", "d"))
  expect sample_again(data, Order {}, goals, survey) fails io.Error { reason: :changed, .. }
}

test "one key can be divided several times" {
  plan = plan_for("a\n" + "k\n".repeat(98) + "z\n", 4, 10_000)
  expect plan.cuts == [50, 100, 150]
  expect plan.rounds[plan.rounds.size - 1].cuts.all(cut => cut.kind is :divides_key)
}

test "an empty file has its boundaries at 0" { expect plan_for("", 3, 0).cuts == [0, 0] }
