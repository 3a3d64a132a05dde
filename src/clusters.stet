// Finds where many moves between the same two employers happen at about the same time.
import ./calendar { Day, Days, earliest_day }
import ./criteria { Criteria }
import ./history { Move }
import ./spells { Spell }

// These moves are only candidates: one spell may be in several. `moves` is in order of day, and
// `day` is the busiest.
pub data Cluster { from: Text, to: Text, day: Day, moves: List<Move> }

// Whether a worker's spell `joining` could be the same job as their spell `leaving`.
pub fn can_continue(leaving: Spell, joining: Spell, max_gap: Days) -> Bool {
  :hire(day) = joining.start else return false
  if leaving.employer == joining.employer or day <= max(leaving.latest_start(), earliest_day) {
    return false
  }

  match leaving.end {
    // A job that's over before the old one is was only a second job.
    :stop(last_day) => (day - last_day - 1).abs() <= max_gap and joining.leaves() >= last_day
    // With no stop notice, the job may have ended at any time. The group's verdict decides.
    :open => true
    :inferred_from_restart(last_day) => day <= last_day + 1
    :inferred_from_closure(_) | :transfer(_, _) => false
  }
}

// The move is from one of a worker's spells to a later one, on the day when that one begins.
pub spec fn is_move(spells: [Spell], move: Move, from: Str, to: Str) -> Bool {
  move.leaving < move.joining < spells.size
    and spells[move.leaving].worker == spells[move.joining].worker
    and spells[move.leaving].employer == from
    and spells[move.joining].employer == to
    and spells[move.joining].enters() == move.day
}

// Returns the clusters by day, and the largest first on each. `spells` is in order of worker and
// then first day.
pub fn find(spells: [Spell], criteria: Criteria) -> List<Cluster> {
  claim every cluster in result {
    every move in cluster.moves { is_move(spells, move, cluster.from, cluster.to) }
  }

  var spells_by_employer = Map<Text, List<Size>>()
  for at, spell in spells {
    invariant every employer, positions in spells_by_employer {
      are_at(spells, positions, employer)
    }

    spells_by_employer.get_or_insert(spell.employer, []).push(at)
  }

  // Taking one employer at a time keeps only its candidates in memory.
  var clusters = List<Cluster>()
  for to, arrivals in spells_by_employer {
    if arrivals.size < criteria.min_group { continue }
    var by_source = moves_by_source(spells, to, arrivals, criteria.max_gap)
    for from, edit moves in by_source {
      if moves.size < criteria.min_group { continue }
      moves.sort_by_int(move => move.day)
      for wave in waves(moves, criteria) {
        clusters.push(Cluster { from, to, day: busiest_day(wave), moves: wave })
      }
    }
  }

  clusters.sort_by(cluster => (cluster.day, -cluster.moves.size, cluster.from[..], cluster.to[..]))
  clusters
}

spec fn are_at(spells: [Spell], positions: [Size], employer: Str) -> Bool {
  every at in positions { at < spells.size and spells[at].employer == employer }
}

fn moves_by_source(
  spells: [Spell],
  to: Str,
  arrivals: [Size],
  max_gap: Days,
) -> Map<Text, List<Move>> {
  proved require are_at(spells, arrivals, to)
  claim every from, moves in result {
    every move in moves { is_move(spells, move, from, to) }
  }

  var by_source = Map<Text, List<Move>>()
  for joining in arrivals {
    :hire(day) = spells[joining].start else continue
    for leaving in reverse 0..joining {
      if spells[leaving].worker != spells[joining].worker { break }
      if can_continue(spells[leaving], spells[joining], max_gap) {
        by_source.get_or_insert(spells[leaving].employer, []).push(Move { day, leaving, joining })
      }
    }
  }

  by_source
}

// Takes the fullest window, and then does the same on each side of it. Cutting time into fixed
// windows could split a group, and joining neighboring moves would make one of a steady trickle.
fn waves(moves: [Move], criteria: Criteria) -> List<List<Move>> {
  claim every wave in result {
    every move in wave { moves.has(move) }
  }

  var found = List<List<Move>>(), remaining: List<[Move]> = [moves]
  while remaining.pop() is some(part) {
    invariant every rest in remaining {
      every move in rest { moves.has(move) }
    }

    (from, until) = fullest_window(part, criteria.window)
    if until - from < criteria.min_group { continue }
    found.push(copy part[from..until])
    remaining.push(part[..from])
    remaining.push(part[until..])
  }

  found
}

// Returns the range of positions. If there's a tie, it's the earliest.
fn fullest_window(moves: [Move], window: Days) -> (Size, Size) {
  var best: (Size, Size) = (0, 0), until: Size = 0
  for from, move in moves {
    while until < moves.size and moves[until].day < move.day + window { until += 1 }
    if until - from > best.1 - best.0 { best = (from, until) }
  }

  best
}

fn busiest_day(moves: [Move]) -> Day { moves[fullest_window(moves, window: 1).0].day }
