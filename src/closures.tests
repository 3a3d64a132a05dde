import ./economy { Economy, staggered_move, two_firms }
import ./notices { Kind }
import ./spells { End }

test "a job that's left open under a number that's given up ends with that number" {
  var economy = two_firms()
  economy.move(1, 100, "A", "C", 500)
  economy.start(200, 201, "A", 503)
  left_behind = economy.repaired().history.spells.filter(spell => spell.is_departure())
  expect left_behind.map(spell => (copy spell.worker, spell.end))
    == [("w00", :inferred_from_closure(499)), ("w200", :inferred_from_closure(503))]
}

test "jobs stay open if the old number is heard from again, or only spun some off" {
  var economy = two_firms()
  economy.move(10, 100, "A", "C", 500)
  economy.move(100, 150, "B", "D", 500)
  if each(true, false) {
    economy.stop(0, 1, "A", 515)
    expect economy.flows() == (0, 1)
  } else {
    economy.start(200, 201, "A", 515)
    expect economy.flows() == (1, 0)
  }
}

test "a renaming doesn't close the jobs of a spin-off on the same day" {
  var economy = two_firms()
  economy.start(0, 85, "C", 500)
  economy.start(85, 100, "D", 500)
  expect economy.findings() == ["A>C renaming 85", "A>D spin_off 15"]
  expect economy.flows() == (0, 0)
}

test "a renewal shows that the old number is still in use, so none of its jobs are closed" {
  var economy = Economy.new()
  economy.start(0, 13, "A", 0)
  economy.move(0, 11, "A", "B", 91)
  economy.renew(11, 12, "A", each(106, 366))
  expect economy.findings() == ["A>B renaming 11"]
  expect economy.ends_at("A")[11..] == [End.open, End.open]
  expect economy.flows() == (0, 0)
}

test "a job that's renewed just as its number is given up lasts until that renewal" {
  var economy = Economy.new()
  economy.start(0, 13, "A", 0)
  economy.move(0, 11, "A", "B", 91)
  economy.renew(11, 12, "A", 105)
  expect economy.ends_at("A")[11..]
    == [End.inferred_from_closure(105), End.inferred_from_closure(90)]
}

test "the old number is given up unless it's heard from over max_gap days after the last move" {
  (day, end) = each((524, End.inferred_from_closure(504)), (525, End.open))
  var economy = staggered_move()
  economy.file(each(Kind.all), 200, 201, "A", day)
  economy.start(201, 202, "A", 0)
  expect economy.ends_at("A").last() == end
}

test "a staff that's transferred to a number that another has just left keeps its jobs" {
  var economy = two_firms()
  economy.move(0, 100, "A", "C", 500)
  economy.move(100, 200, "B", "A", each(501, 514))
  expect economy.findings() == ["A>C renaming 100", "B>A renaming 100"]
  expect economy.flows() == (0, 0)
}

test "a staff that's renumbered with no stop notices, and soon moved back, keeps its jobs" {
  var economy = Economy.new()
  economy.start(0, 10, "A", 0)
  economy.start(0, 10, "B", 100)
  economy.move(0, 10, "B", "A", 110)
  expect economy.findings() == ["A>B renaming 10", "B>A renaming 10"]
  expect economy.flows() == (0, 0)
}

test "a number is in use again if a staff is transferred to it once the old one has begun to go" {
  (day, end) = each((499, End.inferred_from_closure(504)), (500, End.open))
  var economy = staggered_move()
  economy.move(200, 210, "D", "A", day)
  economy.start(210, 211, "A", 0)
  expect economy.ends_at("A")[100..] == List.filled(11, end)
}

test "a number that a staff only passes through is given up" {
  var economy = Economy.new()
  economy.move(0, 10, "A", "B", 500)
  economy.move(0, 10, "B", "C", 510)
  economy.move(10, 20, "A", "B", 510)
  economy.move(10, 20, "B", "C", 515)
  economy.start(20, 21, "B", 500)
  expect economy.ends_at("B").last() == :inferred_from_closure(509)
}

test "a late stop notice doesn't keep a number in use, if its job was transferred in time" {
  var economy = two_firms()
  economy.move(0, 89, "A", "C", 500)
  economy.start(89, 99, "D", 505)
  economy.stop(89, 99, "A", 515)
  expect economy.findings() == ["A>C renaming 89", "A>D spin_off 10"]
  expect economy.ends_at("A")[99] == :inferred_from_closure(499)
}
