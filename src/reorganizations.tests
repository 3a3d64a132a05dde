import ./calendar { Day }
import ./criteria { Criteria }
import ./economy { Economy }
import ./evidence { Evidence }
import ./notices { Kind }
import ./repair
import ./spells { End }

// Workers 0 to 99 are at A, and 100 to 199 at B.
fn two_firms() -> Economy {
  var economy = Economy.new()
  economy.start(0, 100, "A", 0)
  economy.start(100, 200, "B", 0)
  economy
}

test "a renaming hides no real hire or departure, and makes none" {
  var economy = two_firms()
  economy.move(0, 97, "A", "C", 500)
  economy.stop(97, 100, "A", 499)
  economy.start(200, 202, "C", 500)
  expect economy.findings() == ["A>C renaming 97"]
  expect economy.flows() == (2, 3)
}

test "a merger into an employer that's already there" {
  var economy = two_firms()
  economy.move(0, 100, "A", "B", 500)
  expect economy.findings() == ["A>B merger 100"]
  expect economy.flows() == (0, 0)
}

test "a merger of two employers under a new number" {
  var economy = two_firms()
  economy.move(0, 100, "A", "C", 500)
  economy.move(100, 200, "B", "C", 500)
  expect economy.findings() == ["A>C merger 100", "B>C merger 100"]
  expect economy.flows() == (0, 0)
}

test "a split is a spin-off for each part" {
  var economy = two_firms()
  economy.move(0, 40, "A", "C", 500)
  economy.move(40, 100, "A", "D", 500)
  expect economy.findings() == ["A>D spin_off 60", "A>C spin_off 40"]
  expect economy.flows() == (0, 0)
}

test "a team that goes to a competitor really changes jobs" {
  var economy = two_firms()
  economy.move(0, 20, "A", "B", 500)
  expect economy.findings() == ["A>B job_changes 20"]
  expect economy.flows() == (20, 20)
}

test "the last staff of a plant that has just closed aren't a merger" {
  var economy = two_firms()
  economy.stop(12, 100, "A", 490)
  economy.move(0, 12, "A", "B", 500)
  expect economy.findings() == ["A>B job_changes 12"]
}

test "the first staff of a plant that's opening aren't a spin-off" {
  var economy = two_firms()
  economy.move(0, 12, "A", "C", 500)
  economy.start(200, 300, "C", 510)
  expect economy.findings() == ["A>C job_changes 12"]
}

test "a handful links nothing, even if it's the whole firm and moves again and again" {
  var economy = Economy.new()
  economy.start(0, 5, "A", 0)
  for day in 100..130 by 4 {
    economy.move(0, 5, "A", "B", day)
    economy.move(0, 5, "B", "A", day + 2)
  }

  expect repair.repair(economy.notices, Criteria { min_group: 6, max_gap: 0 }).findings.is_empty()
}

test "a job stays one job through renamings, even back to its first number" {
  var economy = two_firms()
  economy.move(0, 100, "A", "C", 500)
  economy.move(0, 100, "C", "D", 505)
  economy.move(0, 100, "D", "A", 900)
  expect economy.findings() == ["A>C renaming 100", "C>D renaming 100", "D>A renaming 100"]
  expect economy.flows() == (0, 0)
  expect economy.repaired().history.job_numbers().all(number => number == 1)
}

test "someone with a job at each of two merging employers loses one" {
  var economy = two_firms()
  economy.start(0, 1, "B", 0)
  economy.move(0, 100, "A", "C", 500)
  economy.move(100, 200, "B", "C", 500)
  economy.stop(0, 1, "B", 499)
  expect economy.findings() == ["B>C merger 101", "A>C merger 99"]
  expect economy.flows() == (0, 1)
}

test "workers whose starts are older than the records are transferred too" {
  var economy = Economy.new()
  economy.move(0, 10, "A", "B", 500)
  expect economy.findings() == ["A>B renaming 10"]
  expect economy.flows() == (0, 0)
}

test "an old number that files no stops is still renamed, and its jobs move only once" {
  var economy = two_firms()
  economy.start(0, 100, "C", 500)
  economy.start(0, 100, "D", 900)
  expect economy.findings() == ["A>C renaming 100", "C>D renaming 100"]
  expect economy.flows() == (0, 0)
}

test "staff who take second jobs together link nothing, while their employer goes on hiring" {
  var economy = two_firms()
  economy.start(0, 90, "camp", 500)
  economy.stop(0, 90, "camp", 530)
  economy.start(200, 201, "A", 600)
  expect economy.findings() == ["A>camp unconfirmed 90"]
  expect economy.flows() == (91, 90)
}

test "enough stop notices confirm a spin-off for the workers who have none" {
  var economy = two_firms()
  economy.start(0, 30, "C", 500)
  economy.start(200, 201, "A", 600)
  economy.stop(0, 9, "A", 499)
  expect economy.findings() == ["A>C unconfirmed 30"]

  economy.stop(9, 10, "A", 499)
  expect economy.findings() == ["A>C spin_off 30"]
  expect economy.flows() == (1, 0)
}

test "jobs that left with no stop notice don't count as staff in a later move" {
  var economy = two_firms()
  economy.start(0, 50, "C", 500)
  economy.stop(0, 10, "A", 499)
  economy.move(50, 100, "A", "B", 900)
  expect economy.findings() == ["A>C spin_off 50", "A>B merger 50"]
}

test "a job that's left open under a number that's given up ends with that number" {
  var economy = two_firms()
  economy.move(1, 100, "A", "C", 500)
  economy.start(200, 201, "A", 503)
  left_behind = economy.repaired().history.spells.filter(spell => spell.is_departure())
  expect left_behind.map(spell => (copy spell.worker, spell.end))
    == [("w0", :inferred_from_closure(499)), ("w200", :inferred_from_closure(503))]
}

test "jobs stay open if the old number is heard from again, or only spun some off" {
  var economy = two_firms()
  economy.move(10, 100, "A", "C", 500)
  economy.move(100, 150, "B", "D", 500)
  if each(true, false) {
    economy.stop(0, 1, "A", 515)
    expect economy.flows() == (0, 1)
  } else {
    economy.start(200, 201, "A", 515)
    expect economy.flows() == (1, 0)
  }
}

test "a renaming doesn't close the jobs of a spin-off on the same day" {
  var economy = two_firms()
  economy.start(0, 85, "C", 500)
  economy.start(85, 100, "D", 500)
  expect economy.findings() == ["A>C renaming 85", "A>D spin_off 15"]
  expect economy.flows() == (0, 0)
}

test "a short break that's spent at another employer doesn't end the job" {
  var economy = Economy.new()
  economy.start(0, 10, "A", 0)
  economy.move(0, 10, "A", "B", 91)
  economy.move(0, 10, "B", "A", 98)
  expect economy.findings() == []
  expect economy.ends_at("A") == List.filled(10, End.open)
  expect economy.flows() == (10, 10)
}

test "a job that's renewed later didn't move to a second employer" {
  var economy = Economy.new()
  economy.start(0, 10, "A", 0)
  economy.start(0, 10, "B", 152)
  economy.stop(0, 10, "B", 154)
  economy.renew(0, 10, "A", 366)
  expect economy.findings() == []
  expect economy.ends_at("A") == List.filled(10, End.open)
  expect economy.flows() == (10, 10)
}

test "a job can move on the day after it's renewed, with or without a stop notice" {
  var economy = Economy.new()
  economy.start(0, 10, "A", 0)
  economy.start(0, 10, "B", 100)
  if each(true, false) { economy.stop(0, 10, "A", 105) }
  (renewed, findings) = each((99, 1), (100, 0))
  economy.renew(0, 10, "A", renewed)
  expect economy.findings().size == findings
}

test "a renewal shows that the old number is still in use, so none of its jobs are closed" {
  var economy = Economy.new()
  economy.start(0, 13, "A", 0)
  economy.move(0, 11, "A", "B", 91)
  economy.renew(11, 12, "A", each(106, 366))
  expect economy.findings() == ["A>B renaming 11"]
  expect economy.ends_at("A")[11..] == [End.open, End.open]
  expect economy.flows() == (0, 0)
}

test "a job that's renewed just as its number is given up lasts until that renewal" {
  var economy = Economy.new()
  economy.start(0, 13, "A", 0)
  economy.move(0, 11, "A", "B", 91)
  economy.renew(11, 12, "A", 105)
  expect economy.ends_at("A")[11..]
    == [End.inferred_from_closure(105), End.inferred_from_closure(90)]
}

test "a colleague's renewal shows that jobs with no stop notice may be going on" {
  var economy = Economy.new()
  economy.start(0, 12, "A", 0)
  economy.start(0, 10, "B", 152)
  economy.renew(11, 12, "A", 366)
  expect economy.findings() == ["A>B unconfirmed 10"]
  expect economy.ends_at("A") == List.filled(12, End.open)
}

// A's workers move to C from day 500 to day 510, and most on day 505.
fn staggered_move() -> Economy {
  var economy = two_firms()
  economy.move(0, 20, "A", "C", 500)
  economy.move(20, 80, "A", "C", 505)
  economy.move(80, 100, "A", "C", 510)
  economy
}

// The evidence on that move, if there's one more notice for someone who isn't in it.
fn evidence_with(kind: Kind, employer: Str, day: Day) -> Evidence {
  var economy = staggered_move()
  economy.file(kind, 200, 201, employer, day)
  economy.repaired().findings[0].evidence
}

test "the old employer's jobs are counted from max_gap days before the move's eve to its end" {
  expect evidence_with(:stop, "A", 484).from_jobs == 100
  expect evidence_with(:stop, "A", 485).from_jobs == 101
  expect evidence_with(:start, "A", 510).from_jobs == 101
  expect evidence_with(:start, "A", 511).from_jobs == 100
}

test "the new employer's jobs are counted from the first move to max_gap days after the last" {
  expect evidence_with(:stop, "C", 499).to_jobs == 100
  expect evidence_with(:stop, "C", 500).to_jobs == 101
  expect evidence_with(:start, "C", 524).to_jobs == 101
  expect evidence_with(:start, "C", 525).to_jobs == 100
}

test "the new employer's earlier jobs are counted on the eve of the first move" {
  expect evidence_with(:stop, "C", 498).to_jobs_before == 0
  expect evidence_with(each(Kind.all), "C", 499).to_jobs_before == 1
  expect evidence_with(:start, "C", 500).to_jobs_before == 0
}

test "the old number is given up unless it's heard from over max_gap days after the last move" {
  (day, end) = each((524, End.inferred_from_closure(504)), (525, End.open))
  var economy = staggered_move()
  economy.file(each(Kind.all), 200, 201, "A", day)
  economy.start(201, 202, "A", 0)
  expect economy.ends_at("A").last() == end
}

test "someone who starts twice at the new employer moved the first time" {
  var economy = two_firms()
  economy.start(0, 100, "C", 500)
  economy.stop(0, 1, "C", 502)
  economy.start(0, 1, "C", 520)
  expect economy.ends_at("A")[0] == :transfer(499, none)
  expect economy.flows() == (1, 1)
}

test "a staff that's transferred to a number that another has just left keeps its jobs" {
  var economy = two_firms()
  economy.move(0, 100, "A", "C", 500)
  economy.move(100, 200, "B", "A", each(501, 514))
  expect economy.findings() == ["A>C renaming 100", "B>A renaming 100"]
  expect economy.flows() == (0, 0)
}

test "a staff that's renumbered with no stop notices, and soon moved back, keeps its jobs" {
  var economy = Economy.new()
  economy.start(0, 10, "A", 0)
  economy.start(0, 10, "B", 100)
  economy.move(0, 10, "B", "A", 110)
  expect economy.findings() == ["A>B renaming 10", "B>A renaming 10"]
  expect economy.flows() == (0, 0)
}

test "a number is in use again if a staff is transferred to it once the old one has begun to go" {
  (day, end) = each((499, End.inferred_from_closure(504)), (500, End.open))
  var economy = staggered_move()
  economy.move(200, 210, "D", "A", day)
  economy.start(210, 211, "A", 0)
  expect economy.ends_at("A")[100..] == List.filled(11, end)
}

test "a number that a staff only passes through is given up" {
  var economy = Economy.new()
  economy.move(0, 10, "A", "B", 500)
  economy.move(0, 10, "B", "C", 510)
  economy.move(10, 20, "A", "B", 510)
  economy.move(10, 20, "B", "C", 515)
  economy.start(20, 21, "B", 500)
  expect economy.ends_at("B").last() == :inferred_from_closure(509)
}

// Sixty of A's 110 workers are spun off, 50 of them with no stop notices. They join D on day 900.
fn spun_off_and_merged() -> Economy {
  var economy = Economy.new()
  economy.start(0, 110, "A", 0)
  economy.start(200, 300, "D", 0)
  economy.start(0, 50, "C", 500)
  economy.move(100, 110, "A", "C", 500)
  economy.move(0, 50, "C", "D", 900)
  economy.move(100, 110, "C", "D", 900)
  economy
}

test "workers who were transferred away long ago don't split their old employer's merger" {
  var economy = spun_off_and_merged()
  economy.move(50, 80, "A", "D", 925)
  economy.move(80, 100, "A", "D", 935)
  expect economy.findings() == ["A>C spin_off 60", "C>D merger 60", "A>D merger 50"]
  expect economy.flows() == (0, 0)
}

test "workers who were transferred away long ago don't date their old employer's merger" {
  var economy = spun_off_and_merged()
  day = each(880, 925)
  economy.move(51, 100, "A", "D", day)
  expect economy.repaired().findings.map(found => Int(found.day)) == [500, 900, day].sorted()
  expect economy.ends_at("A")[50] == :inferred_from_closure(day - 1)
}

test "a group is dated by its workers' moves, and not by their later starts" {
  var economy = two_firms()
  economy.start(0, 97, "C", 500)
  economy.stop(0, 97, "C", 502)
  economy.start(0, 100, "C", 520)
  expect economy.repaired().findings.map(found => found.day) == [500]
}

test "jobs that were left open at an earlier employer don't hide a renaming" {
  earlier = each("A", "Z")
  var economy = Economy.new()
  economy.start(0, 100, earlier, 0)
  economy.start(0, 20, "B", 100)
  economy.start(100, 101, earlier, 200)
  economy.move(0, 20, "B", "C", 900)
  expect economy.findings().has("B>C renaming 20")
  expect economy.flows() == (21, 0)
}

test "a group with no stop notices is unconfirmed if most of it has just left other jobs" {
  (leavers, kind) = each((6, "renaming"), (7, "unconfirmed"))
  var economy = Economy.new()
  economy.start(0, 12, "A", 0)
  economy.stop(0, leavers, "B", 499)
  economy.stop(leavers, 12, "B", 484)  // This is too long before the move.
  economy.start(0, 12, "C", 500)
  expect economy.findings() == ["A>C {kind} 12"]
}

test "a worker's stop notice from the old employer counts, whatever other job ends with it" {
  var economy = Economy.new()
  economy.start(0, 12, "A", 0)
  economy.stop(0, 9, "A", 499)
  economy.stop(0, 9, "B", 499)
  economy.start(0, 12, "C", 500)
  expect economy.findings() == ["A>C renaming 12"]
}

test "staff who work for the buyer already don't hide a merger, and each loses one job" {
  var economy = two_firms()
  economy.start(70, 100, "B", 0)
  economy.stop(0, 100, "A", 499)
  economy.start(0, 70, "B", 500)
  expect economy.findings() == ["A>B merger 70"]
  expect economy.flows() == (0, 30)
}

test "a job that has already been transferred is left out only if it has a stop notice" {
  (stops, from_jobs) = each((10, 32), (12, 30))
  var economy = Economy.new()
  economy.start(0, 42, "A", 0)
  economy.start(0, 12, "B", 0)

  // The transfer stretches these jobs to day 485, which is the first that the next group counts.
  economy.stop(0, stops, "A", 471)
  economy.start(0, 12, "C", 486)
  economy.move(12, 42, "A", "B", 500)
  expect economy.findings() == ["A>C spin_off 12", "A>B merger 30"]
  expect economy.repaired().findings[1].evidence.from_jobs == from_jobs
}

test "staff who take second jobs together link nothing, while their employer goes on filing stops" {
  var economy = two_firms()
  economy.start(0, 90, "camp", 500)
  economy.stop(0, 90, "camp", 530)
  economy.stop(95, 100, "A", 700)
  expect economy.findings() == ["A>camp unconfirmed 90"]
  expect economy.ends_at("A")[..90] == List.filled(90, End.open)
}

test "a later stop notice counts, even if a transfer has ended its job sooner" {
  (day, kind) = each((514, "spin_off"), (515, "unconfirmed"))
  var economy = two_firms()
  economy.start(0, 30, "C", 500)
  economy.start(30, 59, "D", 499)
  economy.stop(30, 59, "A", 498)
  economy.start(59, 60, "D", 505)
  economy.stop(59, 60, "A", day)
  expect economy.findings() == ["A>D spin_off 30", "A>C {kind} 30"]
}

test "enough stop notices confirm a renaming, however soon the new jobs end" {
  (stops, kind) = each((9, "unconfirmed"), (10, "renaming"))
  var economy = Economy.new()
  economy.start(0, 12, "A", 0)
  economy.stop(0, stops, "A", 499)
  economy.start(0, 12, "B", 500)
  economy.stop(0, 12, "B", 514)
  expect economy.findings() == ["A>B {kind} 12"]
}

test "a brief job that has been transferred on already is no second job" {
  var economy = Economy.new()
  economy.start(0, 12, "A", 0)
  economy.start(0, 4, "Z", 500)
  economy.start(4, 7, "Z", 501)
  economy.start(7, 12, "Z", 504)
  economy.move(0, 7, "Z", "C", 503)
  economy.move(7, 12, "Z", "C", 507)
  expect economy.findings() == ["A>C unconfirmed 12", "Z>C renaming 12", "A>Z renaming 12"]
  expect economy.flows() == (0, 0)
}

test "a job with overlapping contracts can move only after the overlap's last day" {
  (day, end) = each((100, End.stop(105)), (101, End.transfer(100, 105)))
  var economy = Economy.new()
  economy.start(0, 10, "A", 0)
  economy.start(0, 10, "A", 95)
  economy.stop(0, 10, "A", 100)
  economy.stop(0, 10, "A", 105)
  economy.start(0, 10, "B", day)
  expect economy.ends_at("A") == List.filled(10, end)
  expect economy.repaired().ignored == []
}

test "a mover's earlier job at the old employer is left out, as it isn't in the group" {
  var economy = staggered_move()
  economy.stop(99, 100, "A", 485)
  economy.start(99, 100, "A", 501)
  expect economy.repaired().findings[0].evidence.from_jobs == 100
}

test "a late stop notice doesn't keep a number in use, if its job was transferred in time" {
  var economy = two_firms()
  economy.move(0, 89, "A", "C", 500)
  economy.start(89, 99, "D", 505)
  economy.stop(89, 99, "A", 515)
  expect economy.findings() == ["A>C renaming 89", "A>D spin_off 10"]
  expect economy.ends_at("A")[99] == :inferred_from_closure(499)
}

test "a group's turn isn't put off by its workers' later starts" {
  var economy = Economy.new()
  economy.start(0, 24, "A", 0)
  economy.start(100, 200, "D", 0)
  for worker in 0..12 { economy.start(worker, worker + 1, "C", 500 + worker) }
  economy.stop(0, 2, "C", 502)
  economy.move(12, 24, "A", "D", 526)
  economy.start(0, 2, "C", 530)
  expect economy.findings() == ["A>C spin_off 12", "A>D merger 12"]
}

test "a shared job is left out, however long after its stop the group's last move can be" {
  var economy = Economy.new()
  economy.start(0, 42, "A", 0)

  // The transfer stretches these jobs to day 485, which is the first that the next group counts.
  economy.stop(0, 12, "A", 471)
  economy.start(0, 12, "C", 486)
  economy.move(12, 41, "A", "B", 500)
  economy.move(41, 42, "A", "B", 531)
  economy.start(0, 1, "B", 531)
  expect economy.repaired().findings.map(found => found.evidence.from_jobs) == [42, 41]
}
