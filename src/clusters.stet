// Finds where many moves between the same two employers happen at about the same time.
import ./calendar { Day, Days }
import ./criteria { Criteria }
import ./flows { Flow, Wave, is_by_day }
import ./history { can_transfer }
import ./moves { Group, Move, are_together, can_continue, is_move }
import ./register { Row }
import ./spells { Spell, lookbacks }

// The clusters that are still to be judged. Each transfer rules out other moves from and to its
// spells, so a cluster isn't settled until its turn comes.
pub type Agenda {
  routes: List<Route>,  // These are in order of their employers' ids.
  flows: List<Flow>,    // There's one for each route.
  // Each route's next wave has a turn here. A turn that's no longer that wave's is passed over.
  turns: Heap<Turn>,
  places: List<List<Place>>,  // For each spell, where the moves from it and to it are.
}

// All the moves between two employers, in order of day.
pub type Route { pub readonly from: Text, pub readonly to: Text, moves: List<Move> }

type Turn { day: Day, workers: Int, route: Size }

// The position of a route, and of a move in it.
type Place { route: Size, at: Size }

spec fn are_moves(spells: [Spell], moves: [Move], from: Str, to: Str) -> Bool {
  every move in moves { is_move(spells, move, from, to) }
}

spec fn Route.is_about(self, spells: [Spell]) -> Bool {
  are_moves(spells, @moves, @from, @to) and is_by_day(@moves)
}

pub spec fn are_routes(spells: [Spell], routes: [Route]) -> Bool {
  every route in routes { route.is_about(spells) }
}

pub spec fn Agenda.is_about(self, spells: [Spell], window: Int) -> Bool {
  are_routes(spells, @routes) and every flow in @flows { flow.window == window }
}

// No move that's still to be judged is one that the row is about.
pub spec fn Agenda.avoids(self, row: Row) -> Bool {
  every route in @routes {
    every move in route.moves { not row.is_about(route.from, route.to, move.day) }
  }
}

// `spells` is in order of worker and then first day. Routes with no cluster are dropped, since
// ruling some moves out can't make one.
pub fn find_routes(spells: [Spell], criteria: Criteria) -> List<Route> {
  claim are_routes(spells, result)

  var spells_by_employer = Map<Text, List<Size>>()
  for at, spell in spells {
    invariant every employer, positions in spells_by_employer {
      are_at(spells, positions, employer)
    }

    spells_by_employer.get_or_insert(spell.employer, []).push(at)
  }

  // Taking one employer at a time keeps only its candidates in memory.
  var routes = List<Route>()
  earliest = lookbacks(spells, criteria.max_gap, spell => spell.leaves())
  for to, arrivals in spells_by_employer {
    if arrivals.size < criteria.min_group { continue }
    var by_source = moves_by_source(spells, earliest, to, arrivals, criteria.max_gap)
    for from, edit moves in by_source {
      if moves.size < criteria.min_group { continue }
      moves.sort_by_int(move => move.day)
      if has_cluster(moves, criteria) { routes.push(Route { from, to, moves }) }
    }
  }

  routes
}

fn has_cluster(moves: [Move], criteria: Criteria) -> Bool {
  for at, last in moves[criteria.min_group - 1..] {
    if last.day - moves[at].day < criteria.window { return true }
  }

  false
}

// Leaves out the moves that these rows are about, and those that are no longer possible in
// `spells`.
pub fn Agenda.new(
  take routes: List<Route>,
  rows: [Row],
  spells: [Spell],
  criteria: Criteria,
) -> Agenda {
  proved require are_routes(spells, routes)
  claim result.is_about(spells, criteria.window)
  claim every row in rows { result.avoids(row) }

  routes.sort_by(route => (route.from[..], route.to[..]))
  by_route = rows.group_by(row => (copy row.from, copy row.to))
  var agenda = Agenda { routes: [], flows: [], turns: Heap(), places: List.filled(spells.size, []) }
  for Route { from, to, moves } in take routes {
    var left = moves.filter(move => move.is_possible(spells, criteria.max_gap))
    if by_route.get((from, to)) is some(found) {
      left.retain(move => not found.any(row => row.period.has(move.day)))
    }

    route = agenda.routes.size
    for at, move in left {
      for spell in [move.leaving, move.joining] { agenda.places[spell].push(Place { route, at }) }
    }

    agenda.flows.push(Flow.new(left, spells, criteria.window))
    agenda.routes.push(Route { from, to, moves: left })
    agenda.schedule(route, criteria)
  }

  agenda
}

// Takes the earliest group, or the one of those with the most workers. Its moves are all still
// possible in `spells`.
pub fn Agenda.next(edit self, spells: [Spell], criteria: Criteria) -> Group? {
  proved require @is_about(spells, criteria.window)
  claim @is_about(spells, criteria.window)
  claim if result is some(group) { are_together(group.moves.values(), criteria.window) }
  claim if result is some(group) {
    every worker, move in group.moves {
      can_transfer(spells, worker, group.from, group.to, move, criteria.max_gap)
        and can_continue(spells[move.leaving], spells[move.joining], criteria.max_gap)
    }
  }

  claim every row: Row {
    if (old self).avoids(row) {
      @avoids(row)
        and if result is some(group) {
          every _, move in group.moves { not row.is_about(group.from, group.to, move.day) }
        }
    }
  }

  while @turns.pop(comes_first) is some(turn) {
    wave = @flows[turn.route].next_wave(criteria.min_group) else continue
    if Turn.new(wave, turn.route) != turn { continue }
    @flows[turn.route].pass(wave)
    @schedule(turn.route, criteria)

    Route { from, to, moves } = @routes[turn.route]
    first = moves.partition_point(move => move.day < wave.starts.first)
    until = moves.partition_point(move => move.day <= wave.starts.last)
    possible = moves[first..until].filter(move => move.is_possible(spells, criteria.max_gap))
    return Group.new(from, to, possible, spells)
  }

  none
}

// Drops the moves that this group's transfers have ruled out. That can bring a route's next cluster
// forward as well as put it back, so it can't wait until the route's turn.
pub fn Agenda.follow(edit self, linked: Group, spells: [Spell], criteria: Criteria) {
  claim identical(@routes, old @routes)
  claim if (old self).is_about(spells, criteria.window) { @is_about(spells, criteria.window) }

  var changed = Set<Size>()
  for _, transfer in linked.moves {
    for spell in [transfer.leaving, transfer.joining] {
      for Place { route, at } in @places[spell] {
        if @routes[route].moves[at].is_possible(spells, criteria.max_gap) { continue }
        @flows[route].rule_out(at)
        changed.add(route)
      }
    }
  }

  for route in changed { @schedule(route, criteria) }
}

fn Agenda.schedule(edit self, route: Size, criteria: Criteria) {
  wave = @flows[route].next_wave(criteria.min_group) else return
  @turns.push(Turn.new(wave, route), comes_first)
}

fn Turn.new(wave: Wave, route: Size) -> Turn {
  Turn { day: wave.day, workers: wave.workers, route }
}

fn comes_first(a: Turn, b: Turn) -> Bool {
  (a.day, -a.workers, a.route) < (b.day, -b.workers, b.route)
}

spec fn are_at(spells: [Spell], positions: [Size], employer: Str) -> Bool {
  every at in positions { at < spells.size and spells[at].employer == employer }
}

// `earliest` has, for each spell, the position of the first that it might continue.
fn moves_by_source(
  spells: [Spell],
  earliest: [Size],
  to: Str,
  arrivals: [Size],
  max_gap: Days,
) -> Map<Text, List<Move>> {
  proved require are_at(spells, arrivals, to)
  claim every from, moves in result {
    every move in moves { is_move(spells, move, from, to) }
  }

  var by_source = Map<Text, List<Move>>()
  for joining in arrivals {
    :hire(day) = spells[joining].start else continue
    for leaving in reverse earliest[joining]..joining {
      if spells[leaving].worker != spells[joining].worker { break }
      if can_continue(spells[leaving], spells[joining], max_gap) {
        by_source.get_or_insert(spells[leaving].employer, []).push(Move { day, leaving, joining })
      }
    }
  }

  by_source
}
