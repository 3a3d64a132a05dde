// Decides which group is judged next.
import ./backlog { Backlog, Wave }
import ./calendar { Day }
import ./criteria { Criteria }
import ./history { can_transfer }
import ./moves { Group, are_together, can_continue }
import ./register { Row }
import ./routes { Route, are_routes }
import ./spells { Spell }

// The groups that are still to be judged. Each transfer rules out other moves from and to its
// spells, so a group isn't settled until its turn comes.
pub type Agenda {
  backlogs: List<Backlog>,  // There's one for each route, in order of their employers' ids.
  // Each backlog's next wave has a turn here. A turn that's no longer that wave's is passed over.
  turns: Heap<Turn>,
  places: List<List<Place>>,  // For each spell, where the moves from it and to it are.
}

// A group's date and size, and the position of its backlog.
type Turn { day: Day, workers: Int, backlog: Size }

// The position of a backlog, and of a move on its route.
type Place { backlog: Size, at: Size }

pub spec fn Agenda.is_about(self, spells: [Spell], window: Int) -> Bool {
  every backlog in @backlogs { backlog.route.is_about(spells) and backlog.window == window }
}

// No move that's still to be judged is one that the row is about.
pub spec fn Agenda.avoids(self, row: Row) -> Bool {
  every backlog in @backlogs {
    every move in backlog.route.moves {
      not row.is_about(backlog.route.from, backlog.route.to, move.day)
    }
  }
}

// Leaves out the moves that these rows are about, and those that are no longer possible in
// `spells`.
pub fn Agenda.new(
  take routes: List<Route>,
  rows: [Row],
  spells: [Spell],
  criteria: Criteria,
) -> Agenda {
  proved require are_routes(spells, routes)
  claim result.is_about(spells, criteria.window)
  claim every row in rows { result.avoids(row) }

  routes.sort_by(route => (route.from[..], route.to[..]))
  by_route = rows.group_by(row => (copy row.from, copy row.to))
  var agenda = Agenda { backlogs: [], turns: Heap(), places: List.filled(spells.size, []) }
  for Route { from, to, moves } in take routes {
    var left = moves.filter(move => move.is_possible(spells, criteria.max_gap))
    if by_route.get((from, to)) is some(found) {
      left.retain(move => not found.any(row => row.period.has(move.day)))
    }

    backlog = agenda.backlogs.size
    for at, move in left {
      for spell in [move.leaving, move.joining] { agenda.places[spell].push(Place { backlog, at }) }
    }

    agenda.backlogs.push(Backlog.new(Route { from, to, moves: left }, spells, criteria.window))
    agenda.schedule(backlog, criteria)
  }

  agenda
}

// Takes the earliest group, or the one of those with the most workers. Its moves are all still
// possible in `spells`.
pub fn Agenda.next(edit self, spells: [Spell], criteria: Criteria) -> Group? {
  proved require @is_about(spells, criteria.window)
  claim @is_about(spells, criteria.window)
  claim if result is some(group) { are_together(group.moves.values(), criteria.window) }
  claim if result is some(group) {
    every worker, move in group.moves {
      can_transfer(spells, worker, group.from, group.to, move, criteria.max_gap)
        and can_continue(spells[move.leaving], spells[move.joining], criteria.max_gap)
    }
  }

  claim every row: Row {
    if (old self).avoids(row) {
      @avoids(row)
        and if result is some(group) {
          every _, move in group.moves { not row.is_about(group.from, group.to, move.day) }
        }
    }
  }

  while @turns.pop(comes_first) is some(turn) {
    wave = @backlogs[turn.backlog].next_wave(criteria.min_group) else continue
    if @turn_of(turn.backlog, wave) != turn { continue }
    group = @backlogs[turn.backlog].take_group(wave, spells, criteria.max_gap)
    if group.date() != turn.day or group.moves.size != turn.workers {
      panic("a group takes its turn by its own date and size")
    }

    @schedule(turn.backlog, criteria)
    return group
  }

  none
}

// Drops the moves that this group's transfers have ruled out. That can bring a route's next group
// forward as well as put it back, so it can't wait until the route's turn.
pub fn Agenda.follow(edit self, linked: Group, spells: [Spell], criteria: Criteria) {
  claim @backlogs.size == (old @backlogs).size
  claim every at, backlog in @backlogs { identical(backlog.route, (old @backlogs)[at].route) }
  claim if (old self).is_about(spells, criteria.window) { @is_about(spells, criteria.window) }

  var changed = Set<Size>()
  for _, transfer in linked.moves {
    for spell in [transfer.leaving, transfer.joining] {
      for Place { backlog, at } in @places[spell] {
        if @backlogs[backlog].route.moves[at].is_possible(spells, criteria.max_gap) { continue }
        @backlogs[backlog].rule_out(at)
        changed.add(backlog)
      }
    }
  }

  for backlog in changed { @schedule(backlog, criteria) }
}

fn Agenda.schedule(edit self, backlog: Size, criteria: Criteria) {
  wave = @backlogs[backlog].next_wave(criteria.min_group) else return
  @turns.push(@turn_of(backlog, wave), comes_first)
}

fn Agenda.turn_of(self, backlog: Size, wave: Wave) -> Turn {
  (day, workers) = @backlogs[backlog].date_and_size(wave)
  Turn { day, workers, backlog }
}

fn comes_first(a: Turn, b: Turn) -> Bool {
  (a.day, -a.workers, a.backlog) < (b.day, -b.workers, b.backlog)
}
