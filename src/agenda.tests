import ./routes { find_routes }

// One worker moves from A to B on each of the days. Returns each group's date and size.
fn groups_of(days: [Day]) -> List<(Int, Int)> {
  var spells = List<Spell>()
  for at, day in days {
    spells.push(Spell { worker: "w{at}", employer: "A", start: :unknown, end: :stop(day - 1) })
    spells.push(Spell { worker: "w{at}", employer: "B", start: :hire(day), end: :open })
  }

  var agenda = Agenda.new(find_routes(spells, Criteria {}), [], spells, Criteria {})
  var found = List<(Int, Int)>()
  while agenda.next(spells, Criteria {}) is some(group) {
    found.push((group.date(), group.moves.size))
  }

  found
}

fn on(day: Day, workers: Size) -> List<Day> { List.filled(workers, day) }

test "a group needs min_group moves within the window, and is dated by its busiest day" {
  expect groups_of(on(100, 9)) == []
  expect groups_of(on(100, 4) + on(131, 6)) == [(131, 10)]
  expect groups_of(on(100, 4) + on(132, 6)) == []
}

test "a steady trickle is no group, however long it lasts" {
  expect groups_of(List.filled_by(200, week => Day(week * 7))) == []
}

test "an early mover doesn't split a group, and other waves are found on both sides" {
  days = on(0, 10) + on(75, 1) + on(100, 8) + on(110, 7) + on(200, 11)
  expect groups_of(days) == [(0, 10), (100, 15), (200, 11)]
}

test "if two days or windows are equally full, the earlier one is taken" {
  expect groups_of(on(100, 5) + on(101, 5)) == [(100, 10)]
  expect groups_of(on(100, 6) + on(120, 4) + on(140, 6)) == [(100, 10)]
}
