fn verdict_on(workers: Size, from_jobs: Size, to_jobs: Size, before: Size = 0) -> Verdict? {
  evidence = Evidence {
    workers,
    reported_stops: workers,
    stops_elsewhere: 0,
    brief_jobs: 0,
    from_jobs,
    to_jobs,
    to_jobs_before: before,
    from_carries_on: true,
  }

  classify(evidence, Criteria {})
}

test "each verdict, on both sides of its thresholds" {
  expect verdict_on(80, 100, 100) == :renaming
  expect verdict_on(80, 100, 101) == :merger
  expect verdict_on(80, 101, 100) == :spin_off
  expect verdict_on(80, 101, 101) == :job_changes
  expect verdict_on(80, 100, 100, before: 5) == :renaming
  expect verdict_on(80, 100, 100, before: 6) == :merger
  expect verdict_on(10, 10, 10) == :renaming
  expect verdict_on(9, 9, 9) is none
}
