import ./calendar { Day }
import ./economy { Economy, staggered_move, two_firms }
import ./evidence { Evidence }
import ./notices { Kind }

// The evidence on the staggered move, if there's one more notice for someone who isn't in it.
fn evidence_with(kind: Kind, employer: Str, day: Day) -> Evidence {
  var economy = staggered_move()
  economy.file(kind, 200, 201, employer, day)
  economy.repaired().findings[0].evidence
}

test "the old employer's jobs are counted from max_gap days before the move's eve to its end" {
  expect evidence_with(:stop, "A", 484).from_jobs == 100
  expect evidence_with(:stop, "A", 485).from_jobs == 101
  expect evidence_with(:start, "A", 510).from_jobs == 101
  expect evidence_with(:start, "A", 511).from_jobs == 100
}

test "the new employer's jobs are counted from the first move to max_gap days after the last" {
  expect evidence_with(:stop, "C", 499).to_jobs == 100
  expect evidence_with(:stop, "C", 500).to_jobs == 101
  expect evidence_with(:start, "C", 524).to_jobs == 101
  expect evidence_with(:start, "C", 525).to_jobs == 100
}

test "the new employer's earlier jobs are counted on the eve of the first move" {
  expect evidence_with(:stop, "C", 498).to_jobs_before == 0
  expect evidence_with(each(Kind.all), "C", 499).to_jobs_before == 1
  expect evidence_with(:start, "C", 500).to_jobs_before == 0
}

test "a job that has already been transferred is left out only if it has a stop notice" {
  (stops, from_jobs) = each((10, 32), (12, 30))
  var economy = Economy.new()
  economy.start(0, 42, "A", 0)
  economy.start(0, 12, "B", 0)

  // The transfer stretches these jobs to day 485, which is the first that the next group counts.
  economy.stop(0, stops, "A", 471)
  economy.start(0, 12, "C", 486)
  economy.move(12, 42, "A", "B", 500)
  expect economy.findings() == ["A>C spin_off 12", "A>B merger 30"]
  expect economy.repaired().findings[1].evidence.from_jobs == from_jobs
}

test "a mover's earlier job at the old employer is left out, as it isn't in the group" {
  var economy = staggered_move()
  economy.stop(99, 100, "A", 485)
  economy.start(99, 100, "A", 501)
  expect economy.repaired().findings[0].evidence.from_jobs == 100
}

test "a shared job is left out, however long after its stop the group's last move can be" {
  var economy = Economy.new()
  economy.start(0, 42, "A", 0)

  // The transfer stretches these jobs to day 485, which is the first that the next group counts.
  economy.stop(0, 12, "A", 471)
  economy.start(0, 12, "C", 486)
  economy.move(12, 41, "A", "B", 500)
  economy.move(41, 42, "A", "B", 531)
  economy.start(0, 1, "B", 531)
  expect economy.repaired().findings.map(found => found.evidence.from_jobs) == [42, 41]
}

test "a row's from_jobs has its own jobs once each, however long before the move they stopped" {
  var economy = two_firms()
  economy.stop(0, 6, "A", each(400, 484, 485, 499))
  economy.stop(6, 7, "A", 484)
  economy.start(0, 6, "B", 500)
  economy.register("A", "B", :spin_off, 400, 500)
  expect economy.repaired().findings[0].evidence.from_jobs == 99
}

test "a shared job that a row has stretched far past its stop notice is still left out" {
  var economy = two_firms()
  economy.start(0, 30, "B", 0)
  economy.stop(0, 30, "A", 121)
  economy.start(0, 30, "C", 486)
  economy.move(30, 100, "A", "B", 500)
  economy.register("A", "C", :spin_off, 121, 486)
  expect economy.findings() == ["A>C spin_off 30", "A>B merger 70"]
  expect economy.repaired().findings[1].evidence.from_jobs == 70
}

test "a shared job is left out if a row has stretched its worker's other job to the last move" {
  var economy = two_firms()
  economy.start(0, 6, "B", 0)
  economy.stop(0, 6, "B", 486)
  economy.start(0, 6, "C", 501)
  economy.stop(0, 6, "A", 514)
  economy.move(6, 100, "A", "B", 500)
  economy.register("B", "C", :spin_off, 501, 501)
  expect economy.repaired().findings[0].evidence.from_jobs == 94
}

test "a shared job is left out if one row stretches it to the first of another's spread-out moves" {
  var economy = two_firms()

  // The first row stretches these jobs to day 485, which is the first that the second counts.
  economy.stop(0, 6, "A", 121)
  economy.start(0, 6, "C", 486)
  economy.register("A", "C", :spin_off, 121, 486)
  economy.move(6, 11, "A", "B", 500)
  economy.move(11, 12, "A", "B", 865)
  economy.register("A", "B", :spin_off, 500, 865)
  economy.start(0, 1, "B", 866)
  economy.start(1, 2, "B", 865)
  expect economy.repaired().findings.map(found => found.evidence.from_jobs) == [100, 99]
}
