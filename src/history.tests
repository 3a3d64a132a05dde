import ./calendar { Period }
import ./counts { Counts }
import ./spells { End }

// Six workers' spells at A end as given, and they all start at B on day 31.
fn renumbered(end: End) -> History {
  var spells = List<Spell>(), moves = Map<Text, Move>()
  for number in 0..6 {
    worker = "w{number}"
    moves[worker] = Move { day: 31, leaving: spells.size, joining: spells.size + 1 }
    spells.push(Spell { worker, employer: "A", start: :hire(0), end })
    spells.push(Spell { worker, employer: "B", start: :hire(31), end: :open })
    spells.push(Spell { worker, employer: "C", start: :hire(100), end: :open })
  }

  var history = History.new(spells, max_gap: 14)
  history.link(Group { from: "A", to: "B", moves })
  history
}

test "a transfer at the turn of a month shows in neither month, whenever the stop was" {
  history = renumbered(each(End.stop(25), End.stop(30), End.stop(35), End.open))
  expect counts.count(history, [Period { first: 1, last: 30 }, Period { first: 31, last: 58 }])
    == List.filled(2, Counts { opening: 6, hires: 0, departures: 0, closing: 6, recalls: 0 })
}

test "a transfer closes the gap, keeps the reported stop, and makes one job of two spells" {
  history = renumbered(:stop(25))
  expect history.spells[0].last_day() == 30 and history.spells[0].reported_stop() == 25
  expect history.job_numbers()[..6] == [1, 1, 2, 1, 1, 2]
}
