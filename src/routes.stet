// Finds the pairs of employers that many workers move between at about the same time.
import ./calendar { Days }
import ./criteria { Criteria }
import ./moves { Move, can_continue, is_move }
import ./spells { Spell, lookbacks }

// The moves between two employers, in order of day. They're only candidates: one worker may have
// several.
pub data Route { from: Text, to: Text, moves: List<Move> }

pub spec fn is_by_day(moves: [Move]) -> Bool {
  every j in 0..moves.size {
    every i in 0..j { moves[i].day <= moves[j].day }
  }
}

spec fn are_moves(spells: [Spell], moves: [Move], from: Str, to: Str) -> Bool {
  every move in moves { is_move(spells, move, from, to) }
}

pub spec fn Route.is_about(self, spells: [Spell]) -> Bool {
  are_moves(spells, @moves, @from, @to) and is_by_day(@moves)
}

pub spec fn are_routes(spells: [Spell], routes: [Route]) -> Bool {
  every route in routes { route.is_about(spells) }
}

// `spells` is in order of worker and then first day. A route is dropped if no window has
// `min_group` of its moves, since ruling some out can't fill one.
pub fn find_routes(spells: [Spell], criteria: Criteria) -> List<Route> {
  claim are_routes(spells, result)

  var spells_by_employer = Map<Text, List<Size>>()
  for at, spell in spells {
    invariant every employer, positions in spells_by_employer {
      are_at(spells, positions, employer)
    }

    spells_by_employer.get_or_insert(spell.employer, []).push(at)
  }

  // Taking one employer at a time keeps only its candidates in memory.
  var routes = List<Route>()
  earliest = lookbacks(spells, criteria.max_gap, spell => spell.leaves())
  for to, arrivals in spells_by_employer {
    if arrivals.size < criteria.min_group { continue }
    var by_source = moves_by_source(spells, earliest, to, arrivals, criteria.max_gap)
    for from, edit moves in by_source {
      if moves.size < criteria.min_group { continue }
      moves.sort_by_int(move => move.day)
      if has_full_window(moves, criteria) { routes.push(Route { from, to, moves }) }
    }
  }

  routes
}

fn has_full_window(moves: [Move], criteria: Criteria) -> Bool {
  for at, last in moves[criteria.min_group - 1..] {
    if last.day - moves[at].day < criteria.window { return true }
  }

  false
}

spec fn are_at(spells: [Spell], positions: [Size], employer: Str) -> Bool {
  every at in positions { at < spells.size and spells[at].employer == employer }
}

// `earliest` has, for each spell, the position of the first that it might continue.
fn moves_by_source(
  spells: [Spell],
  earliest: [Size],
  to: Str,
  arrivals: [Size],
  max_gap: Days,
) -> Map<Text, List<Move>> {
  proved require are_at(spells, arrivals, to)
  claim every from, moves in result {
    every move in moves { is_move(spells, move, from, to) }
  }

  var by_source = Map<Text, List<Move>>()
  for joining in arrivals {
    :hire(day) = spells[joining].start else continue
    for leaving in reverse earliest[joining]..joining {
      if spells[leaving].worker != spells[joining].worker { break }
      if can_continue(spells[leaving], spells[joining], max_gap) {
        by_source.get_or_insert(spells[leaving].employer, []).push(Move { day, leaving, joining })
      }
    }
  }

  by_source
}
