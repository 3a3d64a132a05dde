import ./counts
import ./criteria { Criteria }
import ./economy { Economy }
import ./spells { End }

fn continues(end: End, day: Day, new_end: End = :open) -> Bool {
  leaving = Spell { worker: "ann", employer: "A", start: :hire(0), end }
  joining = Spell { worker: "ann", employer: "B", start: :hire(day), end: new_end }
  can_continue(leaving, joining, max_gap: 14)
}

test "a move may have a gap or an overlap of up to max_gap days" {
  expect continues(:stop(100), each(86, 87, 100, 101, 115))
  expect not continues(:stop(100), 85) and not continues(:stop(100), 116)
}

test "a job that starts no later than another, or ends before it, doesn't continue it" {
  expect not continues(:stop(5), 0)
  expect not continues(:stop(100), 95, :stop(99)) and continues(:stop(100), 95, :stop(100))
}

test "a job with no stop notice can be continued until the worker starts it again" {
  expect continues(:open, 5000)
  expect continues(:inferred_from_restart(100), each(1, 101))
  expect not continues(:inferred_from_restart(100), 102)
}

type Worker = ann | bob | cat
type NearDay = Int where 0 <= it <= 5

test "a group has each worker's first move, and is dated by the busiest day of those, in any order" (
  first: (Worker, NearDay),
  others: List<(Worker, NearDay)>,
) {
  starts = [first] + others
  var spells = List<Spell>(), moves = List<Move>()
  for (worker, day) in starts {
    moves.push(Move { day, leaving: spells.size, joining: spells.size + 1 })
    spells.push(Spell { worker: worker.name, employer: "A", start: :unknown, end: :open })
    spells.push(Spell { worker: worker.name, employer: "B", start: :hire(day), end: :open })
  }

  group = Group.new("A", "B", moves, spells)
  var days = List<Int>()
  for worker in Worker.all {
    earliest = starts.filter(start => start.0 == worker).map(start => Day(start.1)).min()
    expect group.moves.get(worker.name)?.day == earliest
    if earliest is some(day) { days.push(day) }
  }

  expect days.min_by(day => (-days.count(other => other == day), day)) == Int(group.date())
}

type Leeway = Int where 0 <= it <= 15

// Twelve workers' contracts stop on day 500, and their next ones begin before or after that.
// Returns their hires and departures around then.
fn flows_at_handover(next_employer: Str, start: Day, max_gap: Days, has_row: Bool) -> (Int, Int) {
  var economy = Economy.new(Criteria { max_gap })
  economy.start(0, 12, "A", 0)
  economy.stop(0, 12, "A", 500)
  economy.start(0, 12, next_employer, start)
  economy.stop(0, 12, next_employer, 1000)
  if has_row { economy.register("A", "B", :renaming, start, start) }
  history = economy.repaired().history
  total = counts.count(history, [Period { first: 400, last: 600 }])[0]
  (total.hires, total.departures)
}

test "dates that make one job at one employer make one across a renaming, and no others do" (
  max_gap: Leeway,
  has_row: Bool,
) {
  for start in 480..=520 {
    is_one_job = flows_at_handover("A", start, max_gap, has_row) == (0, 0)
    expect flows_at_handover("B", start, max_gap, has_row)
      == if is_one_job { (0, 0) } else { (12, 12) }
  }
}
