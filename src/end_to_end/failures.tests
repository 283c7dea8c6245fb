// Kills, power losses and failing disks.
import file_details
import io
import server/scenarios { check_all_or_nothing, run_command, write_file }
import ../main { with_input }
import ./runs { by_hand, expect_refusal, replacing, with_earlier_shards }

test "whatever fails, there are all of the shards or none" with scenarios {
  with_input("c\nb\nd\na\n", () => check_all_or_nothing("in out -n 2 --memory 6"))
}

test "a run that makes a shortlist also leaves all of the shards or none" with scenarios {
  set_time_limit(120s)
  lines = List.filled_by(100, i => if i % 5 == 0 { "{i}\n" } else { "5\t{"x".repeat(1700)}\n" })
  with_input(lines.join(""), () => check_all_or_nothing("in out -n 2 --samples 2"))
}

test "whatever fails, there are all of the earlier shards or all of the new" with scenarios {
  set_time_limit(120s)
  with_earlier_shards(() => check_all_or_nothing(replacing))
}

test "unfinished shards that can't be removed are left to the user" with scenarios {
  with_input("a\n", () => {
    write_file("out/.unfinished-shards/part-0", "a\n")
    file_details.chmod("out/.unfinished-shards", 0o555)
    expect_refusal("in out", 1, "\"out/.unfinished-shards\": access is denied{by_hand}")
  })
}

test "a run says to remove the unfinished shards by hand exactly if it leaves them" with scenarios {
  set_time_limit(120s)
  (first, more) = (each(0..=40), each(0, 100))  // The disk fails once, or from then on.
  with_earlier_shards(() => {
    write_file("out/.unfinished-shards/part-0", "left over\n")
    io.sync_tree("out")
    is_stopped_early = each(false, true)
    scenarios.main_host().edit_disk(disk => {
      disk.failing_changes = [first] + List.filled(more, 0)
      if is_stopped_early { disk.max_file_size = 1 }
    })

    run = run_command(replacing)

    // So no change was left out.
    if first == 40 { expect (run.exit_code == 0) != is_stopped_early }
    has_begun = not run.stderr.starts_with("even-shards: \"out\":")
    expect run.stderr.ends_with("{by_hand}\n")
      == (has_begun and io.exists("out/.unfinished-shards"))
  })
}
