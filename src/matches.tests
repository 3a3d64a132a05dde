import ./criteria { Criteria }
import ./economy { Economy, two_firms }
import ./generated { Deal, Era, Event, Headcount, with_deals }
import ./spells { End }

test "a linking row makes six workers a group of its kind, whatever their shares" {
  kind = each(Kind.renaming, Kind.merger, Kind.spin_off)
  var economy = two_firms()
  economy.move(0, 6, "A", "B", 500)
  economy.start(200, 201, "A", 600)
  economy.register("A", "B", kind, 500, 500)
  expect economy.matches() == ["A>B linked 6"]
  expect economy.findings() == ["A>B {kind.name} 6"]
  expect economy.flows() == (1, 0)
}

test "a handful links nothing, even if it moves again and again in the row's period" {
  var economy = two_firms()
  for day in 500..700 by 60 {
    economy.move(0, 5, "A", "B", day)
    economy.move(0, 5, "B", "A", day + 30)
  }

  economy.register("A", "B", :merger, 500, 700)
  expect economy.matches() == ["A>B too_few 5"]
  expect economy.findings() == []
  expect economy.flows() == (40, 40)
}

test "a row links workers who start far apart, with no stop notices, from a busy employer" {
  var economy = two_firms()
  for worker in 0..6 { economy.start(worker, worker + 1, "B", 500 + 73 * worker) }
  economy.start(200, 201, "A", 1000)
  economy.register("A", "B", :spin_off, 500, 865)
  expect economy.findings() == ["A>B spin_off 6"]
  expect economy.flows() == (1, 0)
}

test "a transfer stretches a spell over a leave, or cuts it before a late stop notice" {
  var economy = two_firms()
  economy.stop(0, 3, "A", 400)
  economy.stop(3, 6, "A", 700)
  economy.start(0, 6, "B", 500)
  economy.register("A", "B", :spin_off, 400, 700)
  expect economy.ends_at("A")[2..4] == [End.transfer(499, 400), End.transfer(499, 700)]
  expect economy.flows() == (0, 0)
}

test "a row's renaming or merger closes the jobs that it left, and its seasonal staff are recalled" {
  (kind, end, recalls) = each(
    (Kind.renaming, End.inferred_from_closure(499), 1),
    (Kind.merger, End.inferred_from_closure(499), 1),
    (Kind.spin_off, End.open, 0),
  )
  var economy = two_firms()
  economy.start(0, 6, "B", 500)
  economy.stop(0, 6, "A", 560)
  economy.stop(6, 7, "A", 450)
  economy.start(6, 7, "B", 600)
  economy.register("A", "B", kind, 500, 560)
  expect economy.ends_at("A")[7] == end
  expect economy.repaired().history.spells.count(spell => spell.start is :recall(_)) == recalls
}

test "the row that begins first gets a spell that two could transfer, and else the first by id" {
  (first, matches) =
    each((499, "A>C linked 6, A>B too_few 0"), (500, "A>B linked 6, A>C too_few 0"))
  var economy = two_firms()
  economy.start(0, 6, "B", 500)
  economy.start(0, 6, "C", 510)
  economy.register("A", "C", :spin_off, first, 510)
  economy.register("A", "B", :spin_off, 500, 510)
  expect economy.matches().join(", ") == matches
}

test "a row comes before an earlier group of the notices', and is listed by its date" {
  var economy = two_firms()
  economy.start(0, 100, "C", 500)
  economy.start(0, 6, "B", 900)
  economy.register("A", "B", :spin_off, 900, 900)
  expect economy.findings() == ["A>C renaming 94", "A>B spin_off 6"]
}

test "a second job that a row stretches doesn't become a move" {
  var economy = two_firms()
  economy.start(0, 100, "C", 495)
  economy.stop(0, 100, "C", 497)
  economy.stop(0, 100, "A", 500)
  economy.start(0, 100, "D", 600)
  economy.register("C", "D", :renaming, 400, 600)
  if each(true, false) { economy.register("A", "C", :renaming, 495, 495) }
  expect economy.findings() == ["C>D renaming 100"]
}

test "a crew that alternates between unrelated employers is hired and recalled every time" {
  var economy = Economy.new()
  economy.start(0, 10, "farm", 0)
  for year in 0..3 {
    economy.move(0, 10, "farm", "lift", 365 * year + 180)
    economy.move(0, 10, "lift", "farm", 365 * year + 365)
  }

  economy.register("farm", "lift", :unrelated, 0, 2000)
  economy.register("lift", "farm", :unrelated, 0, 2000)
  expect economy.matches() == ["farm>lift kept_apart 10", "lift>farm kept_apart 10"]
  expect economy.findings() == []
  expect economy.flows() == (60, 60)
  expect economy.repaired().history.spells.count(spell => spell.start is :recall(_)) == 50
}

test "an unrelated row keeps apart just the moves in its direction and its period" {
  (from, to, first, last, workers) = each(
    ("B", "A", 0, 1000, 100),
    ("A", "B", 0, 499, 100),
    ("A", "B", 0, 500, 99),
    ("A", "B", 502, 1000, 98),
    ("A", "B", 503, 1000, 100),
  )
  var economy = two_firms()
  economy.move(0, 1, "A", "B", 500)
  economy.move(1, 98, "A", "B", 501)
  economy.move(98, 100, "A", "B", 502)
  economy.register(from, to, :unrelated, first, last)
  expect economy.matches() == ["{from}>{to} kept_apart {100 - workers}"]
  expect economy.findings() == ["A>B merger {workers}"]
}

test "a linking row that covers too few leaves its moves to the notices" {
  (movers, findings) = each((5, "A>C renaming 100"), (6, "A>C spin_off 6, A>C renaming 94"))
  var economy = two_firms()
  economy.move(0, movers, "A", "C", 500)
  economy.move(movers, 100, "A", "C", 501)
  economy.register("A", "C", :spin_off, 400, 500)
  expect economy.findings().join(", ") == findings
}

test "a worker's second move in a linked row's period is in no group" {
  var economy = Economy.new()
  economy.move(0, 10, "A", "B", 500)
  economy.stop(0, 10, "B", 520)
  economy.start(0, 10, "A", 560)
  economy.move(0, 10, "A", "B", 600)
  economy.register("A", "B", :spin_off, 500, 600)
  expect economy.matches() == ["A>B linked 10"]
  expect economy.repaired().findings.map(found => found.day) == [500]
  expect economy.flows() == (20, 20)
}

test "the moves that a row rules out don't delay another group's turn" {
  var economy = Economy.new()
  economy.start(0, 21, "A", 0)
  economy.start(10, 21, "B", 490)
  economy.start(0, 10, "C", 500)
  economy.start(10, 21, "C", 520)
  economy.start(0, 10, "D", 510)
  economy.register("A", "B", :spin_off, 490, 490)
  expect economy.findings().has("A>C spin_off 10")
}

test "a handful beside a linked row links nothing, though it's all that the row left" {
  (movers, findings) = each((5, "A>B spin_off 30"), (6, "A>B spin_off 30, A>B renaming 6"))
  var economy = Economy.new(Criteria { min_group: 6 })
  economy.move(0, 30, "A", "B", 500)
  economy.move(30, 30 + movers, "A", "B", 501)
  economy.register("A", "B", :spin_off, 500, 500)
  expect economy.findings().join(", ") == findings
}

test "rows that cover too few change nothing" (events: List<Event>, deals: List<Deal>, era: Era) {
  set_time_limit(120s)
  economy = with_deals(events, deals, era)
  repaired = economy.repaired()
  rows =
    repaired.matches.filter(found => found.outcome is not :too_few).map(found => copy found.row)
  without = Economy { ..economy, rows }.repaired()
  expect without.history.spells == repaired.history.spells
  expect without.findings == repaired.findings
}

type DayOfWindow = Int where 0 <= it <= 31

// All of A moves to B within a window, a batch at a time, and the row's period has some of the
// days.
test "a true row makes no hires, unless fewer than min_group workers start outside its period" (
  batches: [(Headcount, DayOfWindow); 4],
  ends: (DayOfWindow, DayOfWindow),
  files_stops: Bool,
) {
  (first, last) = (min(ends.0, ends.1), max(ends.0, ends.1))
  var economy = Economy.new(), staff = 0, outside = 0
  for (workers, day) in batches {
    economy.start(staff, staff + workers, "A", 0)
    economy.start(staff, staff + workers, "B", 500 + day)
    if files_stops { economy.stop(staff, staff + workers, "A", 499 + day) }
    staff += workers
    if day < first or day > last { outside += workers }
  }

  economy.register("A", "B", :renaming, 500 + first, 500 + last)
  is_linked = staff - outside > 5
  left = if is_linked { outside } else { staff }
  unlinked = if left < 10 { left } else { 0 }
  (hires, departures) = economy.flows()
  expect hires == unlinked

  // With no stop notice, an unlinked worker's old job ends only if A is closed.
  if files_stops or unlinked == 0 { expect departures == unlinked }
}
