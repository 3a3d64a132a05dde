import ./calendar { Day }
import ./economy { Economy, staggered_move, two_firms }
import ./evidence { Evidence }
import ./findings { Finding }
import ./generated { Firm, Headcount, tight }
import ./model
import ./notices { Kind }
import ./pairing

// The evidence on the staggered move, if there's one more notice for someone who isn't in it.
fn evidence_with(kind: Kind, employer: Str, day: Day) -> Evidence {
  var economy = staggered_move()
  economy.file(kind, 200, 201, employer, day)
  economy.repaired().findings[0].evidence
}

test "the old employer's jobs are counted from max_gap days before the move's eve to its end" {
  expect evidence_with(:stop, "A", 484).from_jobs == 100
  expect evidence_with(:stop, "A", 485).from_jobs == 101
  expect evidence_with(:start, "A", 510).from_jobs == 101
  expect evidence_with(:start, "A", 511).from_jobs == 100
}

test "the new employer's jobs are counted from the first move to max_gap days after the last" {
  expect evidence_with(:stop, "C", 499).to_jobs == 100
  expect evidence_with(:stop, "C", 500).to_jobs == 101
  expect evidence_with(:start, "C", 524).to_jobs == 101
  expect evidence_with(:start, "C", 525).to_jobs == 100
}

test "the new employer's earlier jobs are counted on the eve of the first move" {
  expect evidence_with(:stop, "C", 498).to_jobs_before == 0
  expect evidence_with(each(Kind.all), "C", 499).to_jobs_before == 1
  expect evidence_with(:start, "C", 500).to_jobs_before == 0
}

test "a job that has already been transferred is left out only if it has a stop notice" {
  (stops, from_jobs) = each((10, 32), (12, 30))
  var economy = Economy.new()
  economy.start(0, 42, "A", 0)
  economy.start(0, 12, "B", 0)

  // The transfer stretches these jobs to day 485, which is the first that the next group counts.
  economy.stop(0, stops, "A", 471)
  economy.start(0, 12, "C", 486)
  economy.move(12, 42, "A", "B", 500)
  expect economy.findings() == ["A>C spin_off 12", "A>B merger 30"]
  expect economy.repaired().findings[1].evidence.from_jobs == from_jobs
}

test "a mover's earlier job at the old employer is left out, as it isn't in the group" {
  var economy = staggered_move()
  economy.stop(99, 100, "A", 485)
  economy.start(99, 100, "A", 501)
  expect economy.repaired().findings[0].evidence.from_jobs == 100
}

test "a shared job is left out, however long after its stop the group's last move can be" {
  var economy = Economy.new()
  economy.start(0, 42, "A", 0)

  // The transfer stretches these jobs to day 485, which is the first that the next group counts.
  economy.stop(0, 12, "A", 471)
  economy.start(0, 12, "C", 486)
  economy.move(12, 41, "A", "B", 500)
  economy.move(41, 42, "A", "B", 531)
  economy.start(0, 1, "B", 531)
  expect economy.repaired().findings.map(found => found.evidence.from_jobs) == [42, 41]
}

test "a row's from_jobs has its own jobs once each, however long before the move they stopped" {
  var economy = two_firms()
  economy.stop(0, 6, "A", each(400, 484, 485, 499))
  economy.stop(6, 7, "A", 484)
  economy.start(0, 6, "B", 500)
  economy.register("A", "B", :spin_off, 400, 500)
  expect economy.repaired().findings[0].evidence.from_jobs == 99
}

test "a shared job that a row has stretched far past its stop notice is still left out" {
  var economy = two_firms()
  economy.start(0, 30, "B", 0)
  economy.stop(0, 30, "A", 121)
  economy.start(0, 30, "C", 486)
  economy.move(30, 100, "A", "B", 500)
  economy.register("A", "C", :spin_off, 121, 486)
  expect economy.findings() == ["A>C spin_off 30", "A>B merger 70"]
  expect economy.repaired().findings[1].evidence.from_jobs == 70
}

test "a shared job is left out if a row has stretched its worker's other job to the last move" {
  var economy = two_firms()
  economy.start(0, 6, "B", 0)
  economy.stop(0, 6, "B", 486)
  economy.start(0, 6, "C", 501)
  economy.stop(0, 6, "A", 514)
  economy.move(6, 100, "A", "B", 500)
  economy.register("B", "C", :spin_off, 501, 501)
  expect economy.repaired().findings[0].evidence.from_jobs == 94
}

test "a shared job is left out if one row stretches it to the first of another's spread-out moves" {
  var economy = two_firms()

  // The first row stretches these jobs to day 485, which is the first that the second counts.
  economy.stop(0, 6, "A", 121)
  economy.start(0, 6, "C", 486)
  economy.register("A", "C", :spin_off, 121, 486)
  economy.move(6, 11, "A", "B", 500)
  economy.move(11, 12, "A", "B", 865)
  economy.register("A", "B", :spin_off, 500, 865)
  economy.start(0, 1, "B", 866)
  economy.start(1, 2, "B", 865)
  expect economy.repaired().findings.map(found => found.evidence.from_jobs) == [100, 99]
}

type Slack = Int where -14 <= it <= 14

// A is bought by B. Those who work at both just stop at A, each on a day of their own.
test "however many staff a buyer shares, a large group is a merger and a handful links nothing" (
  movers: Headcount,
  shared_stops: List<Slack>,
) {
  var economy = Economy.new()
  economy.start(0, movers, "A", 0)
  economy.move(0, movers, "A", "B", 500)
  economy.start(30, 50, "B", 0)
  for at, slack in shared_stops {
    for firm in ["A", "B"] { economy.start(100 + at, 101 + at, firm, 0) }
    economy.stop(100 + at, 101 + at, "A", 500 + slack)
  }

  if movers >= 10 {
    expect economy.findings() == ["A>B merger {movers}"]
    expect economy.flows() == (0, shared_stops.size)
  } else {
    expect economy.findings() == []
    expect economy.flows() == (movers, movers + shared_stops.size)
  }
}

type Bystander = Int where 20 <= it <= 22
type NearDay = Int where 0 <= it <= 12

// Twenty people move from a to b on days 7 and 8. Three others have any notices around then.
test "the old employer's jobs are counted, but for those that end as their worker is at the new one" (
  events: List<(Kind, Bystander, Firm, NearDay)>,
) {
  var economy = Economy.new(tight)
  economy.move(0, 10, "a", "b", 7)
  economy.move(10, 20, "a", "b", 8)
  for (kind, worker, firm, day) in events { economy.file(kind, worker, worker + 1, firm.name, day) }
  spells = pairing.pair(economy.notices, tight.max_gap).spells
  Finding { group, evidence, .. } = economy.repaired().findings[0]
  expect evidence.from_jobs == model.from_jobs("a", "b", spells, group.moves.values())
}
