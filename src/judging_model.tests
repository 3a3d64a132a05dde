// A slow model of how the notices' groups are found, dated, counted and taken in order.
import ./calendar { Day, earliest_day }
import ./economy { Economy }
import ./generated { tight }
import ./matches { Match }
import ./model
import ./moves { Move }
import ./pairing
import ./register
import ./repair { Repaired }
import ./spells { Spell }

fn is_on(spells: [Spell], move: Move, from: Str, to: Str) -> Bool {
  spells[move.leaving].employer == from and spells[move.joining].employer == to
}

fn can_move(before: Spell, after: Spell) -> Bool {
  :hire(day) = after.start else return false
  before.worker == after.worker
    and before.employer != after.employer
    and day > max(before.latest_start(), earliest_day)
    and match before.end {
      :open => true
      :inferred_from_restart(last) => day <= last + 1
      :stop(stop) => after.leaves() >= stop and model.is_near(stop, day)
      else => false
    }
}

// `moves` is one route's, in order of day. Returns those of its earliest group.
fn first_window(moves: [Move]) -> List<Move> {
  windows =
    moves.map(first => moves.filter(move => first.day <= move.day < first.day + tight.window))
  fullest = windows.min_by(window => -window.size) else return []
  if fullest.size < tight.min_group { return [] }
  earlier = first_window(moves.filter(move => move.day < fullest[0].day))
  if earlier.is_empty() { fullest } else { earlier }
}

// A group that's waiting to be judged. `moves` has each worker's first, and `last` is the day of
// the latest move in its window.
type Waiting { day: Day, from: Text, to: Text, moves: List<Move>, last: Day }

// Works out every route's earliest group afresh, and returns the one whose turn it is.
fn next_group(spells: [Spell], moves: [Move]) -> Waiting? {
  routes =
    moves.group_by(move => (copy spells[move.leaving].employer, copy spells[move.joining].employer))
  var waiting = List<Waiting>()
  for (from, to), on_route in routes {
    window = first_window(on_route.sorted_by(move => move.day))
    last = window.last() else continue
    firsts = window.filter(
      move => not window.any(
        other => other.day < move.day
          and spells[other.leaving].worker == spells[move.leaving].worker
      )
    )
    busiest = firsts.min_by(move => -firsts.count(other => other.day == move.day))
      else panic("a window has moves")
    waiting.push(Waiting { day: busiest.day, from, to, moves: firsts, last: last.day })
  }

  waiting.min_by(group => (group.day, -group.moves.size, group.from[..], group.to[..]))
}

// Returns the group's from_jobs, to_jobs and to_jobs_before. `registered` has the rows' transfers.
fn jobs_of(group: Waiting, spells: [Spell], registered: [Move]) -> (Int, Int, Int) {
  left_out = registered
    .filter(
      move => is_on(spells, move, group.from, group.to)
        and (move.day - group.day).abs() < tight.window
    )
    .flat_map(move => [move.leaving, move.joining])
  (first, last) = (group.moves[0].day, group.moves[group.moves.size - 1].day)
  var to_jobs = 0, to_jobs_before = 0
  for at, spell in spells {
    if spell.employer != group.to or left_out.has(at) { continue }
    if spell.enters() <= last + tight.max_gap and (spell.last_day() else first) >= first {
      to_jobs += 1
    }

    if model.covers(spell, first - 1) { to_jobs_before += 1 }
  }

  (model.from_jobs(group.from, group.to, spells, group.moves, left_out), to_jobs, to_jobs_before)
}

// Judges the groups one at a time, and expects the program to have found the same ones, with the
// jobs that the earlier ones left. The verdicts and what the rows did are taken from the program.
fn expect_judged_in_order(economy: Economy) {
  Repaired { findings, matches, .. } = economy.repaired()
  var spells = pairing.pair(economy.notices, tight.max_gap).spells
  var moves = List<Move>(), groups = 0
  for joining, spell in spells {
    :hire(day) = spell.start else continue
    for leaving in 0..joining {
      if can_move(spells[leaving], spell) { moves.push(Move { day, leaving, joining }) }
    }
  }

  registered = findings
    .filter(finding => finding.decided_by is :register)
    .flat_map(finding => finding.group.moves.values())
  model.transfer(edit spells, registered)
  moves.retain(move => can_move(spells[move.leaving], spells[move.joining]))
  for Match { row, outcome, .. } in matches {
    if outcome is :too_few { continue }
    moves.retain(move => not (is_on(spells, move, row.from, row.to) and row.period.has(move.day)))
  }

  while next_group(spells, moves) is some(group) {
    if group.moves.size >= tight.min_group {
      groups += 1
      found = findings.filter(
        finding => (finding.day, finding.group.from, finding.group.to)
          == (group.day, group.from, group.to)
      )
      expect found.map(finding => Set.of(finding.group.moves.values())) == [Set.of(group.moves)]
      evidence = found[0].evidence
      expect (evidence.from_jobs, evidence.to_jobs, evidence.to_jobs_before)
        == jobs_of(group, spells, registered)
      if found[0].verdict.is_reorganization { model.transfer(edit spells, group.moves) }
    }

    moves.retain(move => {
      is_judged = is_on(spells, move, group.from, group.to) and move.day <= group.last
      not is_judged and can_move(spells[move.leaving], spells[move.joining])
    })
  }

  expect findings.count(finding => finding.decided_by is :notices) == groups
}

type Team = Int where 3 <= it <= 9
type Wait = Int where 1 <= it <= 6

// A crew begins at a, and goes from firm to firm. It stops at the one that it's at, or files no
// stop there, and starts at the next after some days.
type Crew { workers: Team, hops: [Hop; 3] }
type Hop { to: Stopover, days_later: Wait, stop: Lag? }
type Stopover = a | b | c | d
type Lag = Int where -4 <= it <= 2  // The days from the new start to the stop.

fn economy_of(crews: [Crew]) -> Economy {
  var economy = Economy.new(tight), first = 0
  for crew in crews {
    until = first + crew.workers
    var firm = Stopover.a, day = 100
    economy.start(first, until, firm.name, 0)
    for hop in crew.hops {
      day += hop.days_later
      if hop.stop is some(lag) { economy.stop(first, until, firm.name, day + lag) }
      firm = hop.to
      economy.start(first, until, firm.name, day)
    }

    first = until
  }

  economy
}

test "groups are found, dated and judged in the order that a slow model says" (crews: [Crew; 5]) {
  expect_judged_in_order(economy_of(crews))
}

type DailyMovers = Int where 0 <= it <= 4

// The flow has each day's movers, and may swell or ebb for longer than a window.
test "a long flow is cut into the groups that a slow model says" (flow: [DailyMovers; 24]) {
  var economy = Economy.new(tight), moved = 0
  for day, workers in flow {
    economy.move(moved, moved + workers, "a", "b", 100 + day)
    moved += workers
  }

  expect_judged_in_order(economy)
}

type ExtraDays = Int where 0 <= it <= 3

// A row from a to each other firm covers up to three days of the crews' moves.
test "the groups beside the register's rows have the jobs that a slow model says" (
  crews: [Crew; 8],
  rows: [(register.Kind, Wait, ExtraDays); 3],
) {
  var economy = economy_of(crews)
  for at, (kind, first, more_days) in rows {
    economy.register("a", Stopover.all[at + 1].name, kind, 100 + first, 100 + first + more_days)
  }

  expect_judged_in_order(economy)
}
