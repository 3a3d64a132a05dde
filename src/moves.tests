import ./spells { End }

fn continues(end: End, day: Day, new_end: End = :open) -> Bool {
  leaving = Spell { worker: "ann", employer: "A", start: :hire(0), end }
  joining = Spell { worker: "ann", employer: "B", start: :hire(day), end: new_end }
  can_continue(leaving, joining, max_gap: 14)
}

test "a move may have a gap or an overlap of up to max_gap days" {
  expect continues(:stop(100), each(86, 87, 100, 101, 115))
  expect not continues(:stop(100), 85) and not continues(:stop(100), 116)
}

test "a job that starts no later than another, or ends before it, doesn't continue it" {
  expect not continues(:stop(5), 0)
  expect not continues(:stop(100), 95, :stop(99)) and continues(:stop(100), 95, :stop(100))
}

test "a job with no stop notice can be continued until the worker starts it again" {
  expect continues(:open, 5000)
  expect continues(:inferred_from_restart(100), each(1, 101))
  expect not continues(:inferred_from_restart(100), 102)
}

type Worker = ann | bob | cat
type NearDay = Int where 0 <= it <= 5

test "a group has each worker's first move, and is dated by the busiest day of those, in any order" (
  first: (Worker, NearDay),
  others: List<(Worker, NearDay)>,
) {
  starts = [first] + others
  var spells = List<Spell>(), moves = List<Move>()
  for (worker, day) in starts {
    moves.push(Move { day, leaving: spells.size, joining: spells.size + 1 })
    spells.push(Spell { worker: worker.name, employer: "A", start: :unknown, end: :open })
    spells.push(Spell { worker: worker.name, employer: "B", start: :hire(day), end: :open })
  }

  group = Group.new("A", "B", moves, spells)
  var days = List<Int>()
  for worker in Worker.all {
    earliest = starts.filter(start => start.0 == worker).map(start => Day(start.1)).min()
    expect group.moves.get(worker.name)?.day == earliest
    if earliest is some(day) { days.push(day) }
  }

  expect days.min_by(day => (-days.count(other => other == day), day)) == Int(group.date())
}
