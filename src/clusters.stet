// Finds where many moves between the same two employers happen at about the same time.
import ./calendar { Day, Days, earliest_day }
import ./criteria { Criteria }
import ./history { Move, can_transfer }
import ./register { Row }
import ./spells { Spell }

// These moves are only candidates: one worker may have several. They're in order of day.
pub data Cluster { from: Text, to: Text, moves: List<Move> }

pub spec fn Cluster.can_transfer(self, spells: [Spell], max_gap: Days) -> Bool {
  every move in @moves {
    move.leaving < spells.size
      and can_transfer(spells, spells[move.leaving].worker, @from, @to, move, max_gap)
  }
}

// The clusters that are still to be judged. Each transfer rules out other moves from and to its
// spells, so a cluster isn't settled until its turn comes.
pub type Agenda { routes: Heap<Route> }

// The moves between two employers that are still to be judged, in order of day. `wave` is where
// their next cluster is among them, and `day` is its busiest.
type Route { from: Text, to: Text, moves: List<Move>, wave: Wave, day: Day }

// A range of positions in a list of moves.
type Wave { from: Size, until: Size }

fn Wave.size(self) -> Int { @until - @from }

// Whether a worker's spell `joining` could be the same job as their spell `leaving`.
pub fn can_continue(leaving: Spell, joining: Spell, max_gap: Days) -> Bool {
  :hire(day) = joining.start else return false
  if leaving.employer == joining.employer or day <= max(leaving.latest_start(), earliest_day) {
    return false
  }

  match leaving.end {
    // A job that's over before the old one is was only a second job.
    :stop(last_day) => (day - last_day - 1).abs() <= max_gap and joining.leaves() >= last_day
    // With no stop notice, the job may have ended at any time. The group's verdict decides.
    :open => true
    :inferred_from_restart(last_day) => day <= last_day + 1
    :inferred_from_closure(_) | :transfer(_, _) => false
  }
}

// The move is from one of a worker's spells to a later one, on the day when that one begins.
pub spec fn is_move(spells: [Spell], move: Move, from: Str, to: Str) -> Bool {
  move.leaving < move.joining < spells.size
    and spells[move.leaving].worker == spells[move.joining].worker
    and spells[move.leaving].employer == from
    and spells[move.joining].employer == to
    and spells[move.joining].enters() == move.day
}

spec fn are_moves(spells: [Spell], moves: [Move], from: Str, to: Str) -> Bool {
  every move in moves { is_move(spells, move, from, to) }
}

pub spec fn are_together(moves: [Move], window: Int) -> Bool {
  every a in moves {
    every b in moves { b.day - a.day < window }
  }
}

spec fn is_by_day(moves: [Move]) -> Bool {
  every j in 0..moves.size {
    every i in 0..j { moves[i].day <= moves[j].day }
  }
}

spec fn Wave.fits(self, moves: [Move], window: Int) -> Bool {
  @from <= @until <= moves.size
    and every at in @from..@until { moves[at].day < moves[@from].day + window }
}

pub spec fn Agenda.is_about(self, spells: [Spell], window: Int) -> Bool {
  every route in @routes.items() {
    are_moves(spells, route.moves, route.from, route.to)
      and is_by_day(route.moves)
      and route.wave.fits(route.moves, window)
  }
}

// No move that's still to be judged is one that the row is about.
pub spec fn Agenda.avoids(self, row: Row) -> Bool {
  every route in @routes.items() {
    every move in route.moves { not row.is_about(route.from, route.to, move.day) }
  }
}

// `spells` is in order of worker and then first day.
pub fn Agenda.new(spells: [Spell], criteria: Criteria) -> Agenda {
  claim result.is_about(spells, criteria.window)

  var spells_by_employer = Map<Text, List<Size>>()
  for at, spell in spells {
    invariant every employer, positions in spells_by_employer {
      are_at(spells, positions, employer)
    }

    spells_by_employer.get_or_insert(spell.employer, []).push(at)
  }

  // Taking one employer at a time keeps only its candidates in memory.
  var agenda = Agenda { routes: Heap() }
  for to, arrivals in spells_by_employer {
    if arrivals.size < criteria.min_group { continue }
    var by_source = moves_by_source(spells, to, arrivals, criteria.max_gap)
    for from, edit moves in by_source {
      if moves.size < criteria.min_group { continue }
      moves.sort_by_int(move => move.day)
      agenda.add(from, to, moves, criteria)
    }
  }

  agenda
}

// The old and new employers of the clusters that are still to be judged.
pub fn Agenda.employers(self) -> List<(Text, Text)> {
  @routes.unordered().map(route => (copy route.from, copy route.to))
}

// Drops the moves that these rows are about, and those that are no longer possible in `spells`.
pub fn Agenda.leave_out(edit self, rows: [Row], spells: [Spell], criteria: Criteria) {
  proved require @is_about(spells, criteria.window)
  claim @is_about(spells, criteria.window)
  claim every row in rows { @avoids(row) }

  by_route = rows.group_by(row => (copy row.from, copy row.to))
  routes = replace(edit @routes, Heap())
  for Route { from, to, moves, .. } in routes.unordered() {
    var left = moves.filter(
      move => can_continue(spells[move.leaving], spells[move.joining], criteria.max_gap)
    )
    if by_route.get((from, to)) is some(found) {
      left.retain(move => not found.any(row => row.period.has(move.day)))
    }

    prove every row in rows {
      every move in left { not row.is_about(from, to, move.day) }
    }

    @add(from, to, left, criteria)
  }
}

// Takes the earliest cluster, or the largest of those. Its moves are all still possible in
// `spells`.
pub fn Agenda.next(edit self, spells: [Spell], criteria: Criteria) -> Cluster? {
  proved require @is_about(spells, criteria.window)
  claim @is_about(spells, criteria.window)
  claim if result is some(cluster) { are_together(cluster.moves, criteria.window) }
  claim if result is some(cluster) {
    every move in cluster.moves {
      is_move(spells, move, cluster.from, cluster.to)
        and can_continue(spells[move.leaving], spells[move.joining], criteria.max_gap)
    }
  }

  claim every row: Row {
    if (old self).avoids(row) {
      @avoids(row)
        and if result is some(cluster) {
          every move in cluster.moves { not row.is_about(cluster.from, cluster.to, move.day) }
        }
    }
  }

  while @routes.pop(comes_first) is some(route) {
    invariant @is_about(spells, criteria.window)
    invariant every row: Row {
      if (old self).avoids(row) { @avoids(row) }
    }

    Route { from, to, moves, wave, day: _ } = route
    possible = moves.filter(
      move => can_continue(spells[move.leaving], spells[move.joining], criteria.max_gap)
    )
    if possible.size == moves.size {
      @add(from, to, moves[wave.until..], criteria)
      return Cluster { from, to, moves: possible[wave.from..wave.until] }
    }

    @add(from, to, possible, criteria)
  }

  none
}

// Moves with no cluster among them are dropped, since ruling some out can't make one.
fn Agenda.add(edit self, from: Str, to: Str, moves: [Move], criteria: Criteria) {
  proved require is_by_day(moves)
  claim every row: Row {
    if (old self).avoids(row) and every move in moves { not row.is_about(from, to, move.day) } {
      @avoids(row)
    }
  }

  wave = first_wave(moves, criteria) else return
  day = busiest_day(moves[wave.from..wave.until])
  @routes.push(Route { from, to, moves, wave, day }, comes_first)
}

fn comes_first(a: Route, b: Route) -> Bool {
  (a.day, -a.wave.size(), a.from[..], a.to[..]) < (b.day, -b.wave.size(), b.from[..], b.to[..])
}

spec fn are_at(spells: [Spell], positions: [Size], employer: Str) -> Bool {
  every at in positions { at < spells.size and spells[at].employer == employer }
}

fn moves_by_source(
  spells: [Spell],
  to: Str,
  arrivals: [Size],
  max_gap: Days,
) -> Map<Text, List<Move>> {
  proved require are_at(spells, arrivals, to)
  claim every from, moves in result {
    every move in moves { is_move(spells, move, from, to) }
  }

  var by_source = Map<Text, List<Move>>()
  for joining in arrivals {
    :hire(day) = spells[joining].start else continue
    for leaving in reverse 0..joining {
      if spells[leaving].worker != spells[joining].worker { break }
      if can_continue(spells[leaving], spells[joining], max_gap) {
        by_source.get_or_insert(spells[leaving].employer, []).push(Move { day, leaving, joining })
      }
    }
  }

  by_source
}

// The fullest window is a wave, and so is the fullest on each side of it, and so on. Cutting time
// into fixed windows could split a group, and joining neighboring moves would make one of a steady
// trickle.
fn first_wave(moves: [Move], criteria: Criteria) -> Wave? {
  proved require is_by_day(moves)
  claim if result is some(wave) { wave.fits(moves, criteria.window) }

  var first: Wave? = none
  loop {
    wave = fullest_window(moves[..first?.from else moves.size], criteria.window)
    if wave.size() < criteria.min_group { return first }
    first = wave
  }
}

// If there's a tie, it's the earliest.
fn fullest_window(moves: [Move], window: Days) -> Wave {
  claim if is_by_day(moves) and window > 0 { result.fits(moves, window) }

  var best = Wave { from: 0, until: 0 }, until: Size = 0
  for from, move in moves {
    while until < moves.size and moves[until].day < move.day + window { until += 1 }
    if until - from > best.size() { best = Wave { from, until } }
  }

  best
}

// `moves` is in order of day, and isn't empty.
pub fn busiest_day(moves: [Move]) -> Day { moves[fullest_window(moves, window: 1).from].day }
