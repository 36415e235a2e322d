import ./rules/districts { districts }
import ./rules/job { Contract }

// In Mudlark Lane, the Duchess and 65 barrels trap 334 units and spill 12.
fn after_one_flush(quota: Int, spill_limit: Int, water_limit: Int) -> Job {
  contract = Contract { flushes: 1, quota, spill_limit, water_limit }
  var job = Job(District { ..districts[0], contract })
  job.open_gate(Plan { ball: :duchess, entrance: 0, barrels: 65 })
  job.finish_flush()
  job
}

test "the verdict names just the terms that were broken, and one that's met exactly isn't" {
  for (quota, spill_limit, water_limit, expected) in [
    (334, 12, 65, "A splendid job!"),
    (334, 11, 65, "The quota is met, but too much was spilled"),
    (334, 12, 64, "The quota is met, but too much water was used"),
    (334, 11, 64, "The quota is met, but too much was spilled and too much water was used"),
    (335, 12, 65, "Out of flushes, and 1 unit short"),
  ] {
    expect verdict(after_one_flush(quota, spill_limit, water_limit)) == expected
  }
}

test "a ball that's stranded in its second cell has rolled 1 foot" {
  job = Job.replay(districts[3], [
    Plan { ball: :bulldog, entrance: 1, barrels: 35 },
    Plan { ball: :terrier, entrance: 4, barrels: 10 },
  ])

  expect ending(job.flushes[1]) == "ran out of water after 1 foot"
}
