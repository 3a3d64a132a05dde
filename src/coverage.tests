import ./calendar { Day, Period }
import ./economy { Economy, register_of }
import ./pairing

const sale = Row { from: "A", to: "B", kind: :spin_off, period: Period { first: 100, last: 200 } }

// For each move that `sale` covers, the first days of its old spell and its new one.
fn covered(economy: Economy) -> List<(Int, Int)> {
  spells = pairing.pair(economy.notices, max_gap: 14).spells
  Candidates.new(spells, register_of([sale]))
    .covered_by(sale, spells, max_gap: 14)
    .map(move => (spells[move.leaving].enters(), Int(move.day)))
}

// One worker is at A from day 0, and starts at B.
fn mover(stop: Day?, start: Day) -> Economy {
  var economy = Economy.new()
  economy.start(0, 1, "A", 0)
  if stop is some(day) { economy.stop(0, 1, "A", day) }
  economy.start(0, 1, "B", start)
  economy
}

test "the new spell has to begin in the period" {
  day = each(100, 200)
  expect covered(mover(none, day)) == [(0, day)]
  expect covered(mover(none, each(99, 201))) == []
}

test "the stop notice is anywhere in the period, or within max_gap days of the move" {
  (stop, start) = each((100, 200), (200, 100), (85, 100), (214, 200))
  expect covered(mover(stop, start)) == [(0, start)]
  (far_stop, far_start) = each((99, 200), (201, 100), (84, 100), (215, 200))
  expect covered(mover(far_stop, far_start)) == []
}

test "a job that's over before a late stop notice was only a second job" {
  (last_day, moves) = each((179, 0), (180, 1))
  var economy = mover(180, 100)
  economy.stop(0, 1, "B", last_day)
  expect covered(economy).size == moves
}

test "only the latest spell that began before the new one can move" {
  (returned, moved) = each((149, 149), (150, 0), (151, 0))
  var economy = mover(100, 150)
  economy.start(0, 1, "A", returned)
  expect covered(economy) == [(moved, 150)]
}

test "an earlier spell doesn't move in place of one that stops too late" {
  var economy = mover(100, 150)
  economy.start(0, 1, "A", 120)
  economy.stop(0, 1, "A", 300)
  expect covered(economy) == []
}

test "all of a worker's moves in the row's direction are covered" {
  var economy = mover(99, 100)
  economy.move(0, 1, "B", "A", 130)
  economy.move(0, 1, "A", "B", 160)
  expect covered(economy) == [(0, 100), (130, 160)]
}
