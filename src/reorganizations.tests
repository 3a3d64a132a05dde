import ./economy { Economy, two_firms }
import ./spells { End }

test "a renaming hides no real hire or departure, and makes none" {
  var economy = two_firms()
  economy.move(0, 97, "A", "C", 500)
  economy.stop(97, 100, "A", 499)
  economy.start(200, 202, "C", 500)
  expect economy.findings() == ["A>C renaming 97"]
  expect economy.flows() == (2, 3)
}

test "a merger into an employer that's already there" {
  var economy = two_firms()
  economy.move(0, 100, "A", "B", 500)
  expect economy.findings() == ["A>B merger 100"]
  expect economy.flows() == (0, 0)
}

test "a merger of two employers under a new number" {
  var economy = two_firms()
  economy.move(0, 100, "A", "C", 500)
  economy.move(100, 200, "B", "C", 500)
  expect economy.findings() == ["A>C merger 100", "B>C merger 100"]
  expect economy.flows() == (0, 0)
}

test "a split is a spin-off for each part" {
  var economy = two_firms()
  economy.move(0, 40, "A", "C", 500)
  economy.move(40, 100, "A", "D", 500)
  expect economy.findings() == ["A>D spin_off 60", "A>C spin_off 40"]
  expect economy.flows() == (0, 0)
}

test "a team that goes to a competitor really changes jobs" {
  var economy = two_firms()
  economy.move(0, 20, "A", "B", 500)
  expect economy.findings() == ["A>B job_changes 20"]
  expect economy.flows() == (20, 20)
}

test "the last staff of a plant that has just closed aren't a merger" {
  var economy = two_firms()
  economy.stop(12, 100, "A", 490)
  economy.move(0, 12, "A", "B", 500)
  expect economy.findings() == ["A>B job_changes 12"]
}

test "the first staff of a plant that's opening aren't a spin-off" {
  var economy = two_firms()
  economy.move(0, 12, "A", "C", 500)
  economy.start(200, 300, "C", 510)
  expect economy.findings() == ["A>C job_changes 12"]
}

test "a handful links nothing, even if it's the whole firm and moves again and again" {
  var economy = Economy.new(Criteria { min_group: 6, max_gap: 0 })
  economy.start(0, 5, "A", 0)
  for day in 100..130 by 4 {
    economy.move(0, 5, "A", "B", day)
    economy.move(0, 5, "B", "A", day + 2)
  }

  expect economy.findings() == []
}

test "a job stays one job through renamings, even back to its first number" {
  var economy = two_firms()
  economy.move(0, 100, "A", "C", 500)
  economy.move(0, 100, "C", "D", 505)
  economy.move(0, 100, "D", "A", 900)
  expect economy.findings() == ["A>C renaming 100", "C>D renaming 100", "D>A renaming 100"]
  expect economy.flows() == (0, 0)
  expect economy.repaired().history.job_numbers().all(number => number == 1)
}

test "someone with a job at each of two merging employers loses one" {
  var economy = two_firms()
  economy.start(0, 1, "B", 0)
  economy.move(0, 100, "A", "C", 500)
  economy.move(100, 200, "B", "C", 500)
  economy.stop(0, 1, "B", 499)
  expect economy.findings() == ["B>C merger 101", "A>C merger 99"]
  expect economy.flows() == (0, 1)
}

test "workers whose starts are older than the records are transferred too" {
  var economy = Economy.new()
  economy.move(0, 10, "A", "B", 500)
  expect economy.findings() == ["A>B renaming 10"]
  expect economy.flows() == (0, 0)
}

test "an old number that files no stops is still renamed, and its jobs move only once" {
  var economy = two_firms()
  economy.start(0, 100, "C", 500)
  economy.start(0, 100, "D", 900)
  expect economy.findings() == ["A>C renaming 100", "C>D renaming 100"]
  expect economy.flows() == (0, 0)
}

test "jobs that left with no stop notice don't count as staff in a later move" {
  var economy = two_firms()
  economy.start(0, 50, "C", 500)
  economy.stop(0, 10, "A", 499)
  economy.move(50, 100, "A", "B", 900)
  expect economy.findings() == ["A>C spin_off 50", "A>B merger 50"]
}

test "a short break that's spent at another employer doesn't end the job" {
  var economy = Economy.new()
  economy.start(0, 10, "A", 0)
  economy.move(0, 10, "A", "B", 91)
  economy.move(0, 10, "B", "A", 98)
  expect economy.findings() == []
  expect economy.ends_at("A") == List.filled(10, End.open)
  expect economy.flows() == (10, 10)
}

test "a job that's renewed later didn't move to a second employer" {
  var economy = Economy.new()
  economy.start(0, 10, "A", 0)
  economy.start(0, 10, "B", 152)
  economy.stop(0, 10, "B", 154)
  economy.renew(0, 10, "A", 366)
  expect economy.findings() == []
  expect economy.ends_at("A") == List.filled(10, End.open)
  expect economy.flows() == (10, 10)
}

test "a job can move on the day after it's renewed, with or without a stop notice" {
  var economy = Economy.new()
  economy.start(0, 10, "A", 0)
  economy.start(0, 10, "B", 100)
  if each(true, false) { economy.stop(0, 10, "A", 105) }
  (renewed, findings) = each((99, 1), (100, 0))
  economy.renew(0, 10, "A", renewed)
  expect economy.findings().size == findings
}

test "someone who starts twice at the new employer moved the first time" {
  var economy = two_firms()
  economy.start(0, 100, "C", 500)
  economy.stop(0, 1, "C", 502)
  economy.start(0, 1, "C", 520)
  expect economy.ends_at("A")[0] == :transfer(499, none)
  expect economy.flows() == (1, 1)
}

// Sixty of A's 110 workers are spun off, 50 of them with no stop notices. They join D on day 900.
fn spun_off_and_merged() -> Economy {
  var economy = Economy.new()
  economy.start(0, 110, "A", 0)
  economy.start(200, 300, "D", 0)
  economy.start(0, 50, "C", 500)
  economy.move(100, 110, "A", "C", 500)
  economy.move(0, 50, "C", "D", 900)
  economy.move(100, 110, "C", "D", 900)
  economy
}

test "workers who were transferred away long ago don't split their old employer's merger" {
  var economy = spun_off_and_merged()
  economy.move(50, 80, "A", "D", 925)
  economy.move(80, 100, "A", "D", 935)
  expect economy.findings() == ["A>C spin_off 60", "C>D merger 60", "A>D merger 50"]
  expect economy.flows() == (0, 0)
}

test "workers who were transferred away long ago don't date their old employer's merger" {
  var economy = spun_off_and_merged()
  day = each(880, 925)
  economy.move(51, 100, "A", "D", day)
  expect economy.repaired().findings.map(found => Int(found.day)) == [500, 900, day].sorted()
  expect economy.ends_at("A")[50] == :inferred_from_closure(day - 1)
}

test "a group is dated by its workers' moves, and not by their later starts" {
  var economy = two_firms()
  economy.start(0, 97, "C", 500)
  economy.stop(0, 97, "C", 502)
  economy.start(0, 100, "C", 520)
  expect economy.repaired().findings.map(found => found.day) == [500]
}

test "jobs that were left open at an earlier employer don't hide a renaming" {
  earlier = each("A", "Z")
  var economy = Economy.new()
  economy.start(0, 100, earlier, 0)
  economy.start(0, 20, "B", 100)
  economy.start(100, 101, earlier, 200)
  economy.move(0, 20, "B", "C", 900)
  expect economy.findings().has("B>C renaming 20")
  expect economy.flows() == (21, 0)
}

test "staff who work for the buyer already don't hide a merger, and each loses one job" {
  var economy = two_firms()
  economy.start(70, 100, "B", 0)
  economy.stop(0, 100, "A", 499)
  economy.start(0, 70, "B", 500)
  expect economy.findings() == ["A>B merger 70"]
  expect economy.flows() == (0, 30)
}

test "a job with overlapping contracts can move only after the overlap's last day" {
  (day, end) = each((100, End.stop(105)), (101, End.transfer(100, 105)))
  var economy = Economy.new()
  economy.start(0, 10, "A", 0)
  economy.start(0, 10, "A", 95)
  economy.stop(0, 10, "A", 100)
  economy.stop(0, 10, "A", 105)
  economy.start(0, 10, "B", day)
  expect economy.ends_at("A") == List.filled(10, end)
  expect economy.repaired().ignored == []
}

test "a group's turn isn't put off by its workers' later starts" {
  var economy = Economy.new()
  economy.start(0, 24, "A", 0)
  economy.start(100, 200, "D", 0)
  for worker in 0..12 { economy.start(worker, worker + 1, "C", 500 + worker) }
  economy.stop(0, 2, "C", 502)
  economy.move(12, 24, "A", "D", 526)
  economy.start(0, 2, "C", 530)
  expect economy.findings() == ["A>C spin_off 12", "A>D merger 12"]
}
