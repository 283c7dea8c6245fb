import io
import system { FakeDisk }
import unix { FakeProcess }
import ./first_round
import ./helpers { with_job }
import ./output

with Fs, Disk, FileInfo, FileControl = FakeDisk.new(), Process = FakeProcess.new()

fn plan_halves(data: Dataset) -> Plan {
  with_job(data, [boundaries.goal(data.total_bytes, 2, 1, 0)], (job, edit rng) => {
    search.refine(job, first_round.count(job, [], [], edit rng).0, edit rng)
  })
}

fn scatter_to_halves(data: Dataset, plan: Plan) {
  output.save_with("out", 2, 64, (edit writer) => {
    _ = scatter(data, Order {}, plan, edit writer)
  })
}

test "a divided key is dealt out in the input's order" {
  io.save("in", "z\t1\nk\t6\nk\t5\nk\t4\nk\t3\nk\t2\nk\t1\na\t1\n")
  data = dataset.open("in")
  scatter_to_halves(data, plan_halves(data))
  expect io.read_text("out/shards/part-0") == "k\t6\nk\t5\nk\t4\na\t1\n"
  expect io.read_text("out/shards/part-1") == "z\t1\nk\t3\nk\t2\nk\t1\n"
}

test "data that isn't what was counted makes no shards" {
  io.save("in", "a\nb\nc\nd\n")
  io.save("other", "a\na\na\nd\n")
  plan = plan_halves(dataset.open("in"))
  expect scatter_to_halves(dataset.open("other"), plan) fails io.Error { reason: :changed, .. }
  expect io.list_names("out").is_empty()
}
