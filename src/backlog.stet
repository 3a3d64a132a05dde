// Cuts one route's moves into waves, each of which becomes a group when its turn comes.
import ./calendar { Day, Days }
import ./criteria { GroupSize, Window }
import ./moves { Group, Move, are_together }
import ./routes { Route, is_by_day }
import ./spells { Spell }

// A route, and its moves that are still to be judged, counted by day. Thousands of transfers may
// each rule out a few of them, so finding the next wave again mustn't take a pass over the moves
// themselves.
pub type Backlog {
  pub readonly route: Route,
  pub readonly window: Window,
  entries: List<Entry> = [],  // There's one for each of the route's moves.
  days: List<MoveDay> = [],
  judged: Size = 0,  // How many of the days have had their turn.
  // How many moves follow another by the same worker within a window, by their day and then that
  // one's.
  repeats: Map<Day, Map<Day, Int>> = Map(),
}
  claim are_in_order(@days)

type MoveDay { day: Day, moves: Int }

// `day_at` is a position in `days`. `previous` and `next` are the same worker's nearest moves that
// haven't been ruled out.
type Entry { day_at: Size, previous: Size?, next: Size? = none, is_ruled_out: Bool = false }

// A range of positions in a backlog's days that fits in a window, and how many moves they have.
pub type Wave { from: Size, until: Size, moves: Int }

spec fn are_in_order(days: [MoveDay]) -> Bool {
  every j in 0..days.size {
    every i in 0..j { days[i].day <= days[j].day }
  }
}

pub spec fn Backlog.fits(self, wave: Wave) -> Bool {
  wave.from < wave.until <= @days.size
    and @days[wave.until - 1].day < @days[wave.from].day + @window
}

pub fn Backlog.new(take route: Route, spells: [Spell], window: Window) -> Backlog {
  proved require is_by_day(route.moves)
  claim identical(result.route, old route) and result.window == window

  var backlog = Backlog { route, window }, latest = Map<Text, Size>()
  for at in 0..backlog.route.moves.size {
    invariant every counted in backlog.days {
      at > 0 and counted.day <= backlog.route.moves[at - 1].day
    }

    Move { day, leaving, .. } = backlog.route.moves[at]
    if backlog.days.last()?.day != day { backlog.days.push(MoveDay { day, moves: 0 }) }
    previous = latest.put(spells[leaving].worker, at)
    if previous is some(earlier) { backlog.entries[earlier].next = at }
    backlog.entries.push(Entry { day_at: backlog.days.size - 1, previous })
    backlog.count(at, 1)
  }

  backlog
}

// Stops counting the move at this position on the route.
pub fn Backlog.rule_out(edit self, at: Size) {
  Entry { previous, next, is_ruled_out, .. } = @entries[at]
  if is_ruled_out { return }
  @count(at, -1)
  @entries[at].is_ruled_out = true
  if previous is some(earlier) { @entries[earlier].next = next }
  if next is some(later) {
    @count(later, -1)
    @entries[later].previous = previous
    @count(later, 1)
  }
}

fn Backlog.count(edit self, at: Size, amount: Int) {
  entry = @entries[at]
  @days[entry.day_at].moves += amount
  previous = entry.previous else return
  (day, earlier) = (@days[entry.day_at].day, @days[@entries[previous].day_at].day)
  if day - earlier < @window {
    @repeats.get_or_insert(day, Map()).get_or_insert(earlier, 0) += amount
  }
}

// The fullest window is a wave, and so is the fullest on each side of it, and so on. Cutting time
// into fixed windows could split a group, and joining neighboring moves would make one of a steady
// trickle.
pub fn Backlog.next_wave(self, min_moves: GroupSize) -> Wave? {
  claim if result is some(wave) { @fits(wave) }

  var first: Wave? = none, records = List<Wave>()
  loop {
    invariant if first is some(wave) { @fits(wave) }

    limit = first?.from else @days.size
    while records.last() is some(record) and record.until > limit { records.pop() }
    @climb(edit records, limit, min_moves)
    first = some(records.last() else break)
  }

  first
}

// A record is a window before `limit` that has `min_moves`, and is fuller than all before it. This
// goes on from the last of `records`, until it has one that no window beginning within it beats.
// That's a wave, since a fuller one further on can't cut it short. Beginning afresh each time would
// be slow on a route whose moves keep growing.
fn Backlog.climb(self, edit records: List<Wave>, limit: Size, min_moves: GroupSize) {
  proved require limit <= @days.size
  proved require every record in records { @fits(record) }
  claim every record in records { @fits(record) }

  start = records.last()?.from else @judged
  var until = start, moves = 0
  for from in start..limit {
    invariant from >= limit
      or until == start
      or until <= @days.size and @days[until - 1].day < @days[from].day + @window

    if records.last() is some(record) and from >= record.until { break }
    while until < limit and @days[until].day < @days[from].day + @window {
      moves += @days[until].moves
      until += 1
    }

    if moves >= min_moves and moves > (records.last()?.moves else 0) {
      records.push(Wave { from, until, moves })
    }

    moves -= @days[from].moves
  }
}

// Foretells the date and the number of workers of the group that `take_group` would make, from the
// counts alone. `Group.new` and `Group.date` define those, and the agenda checks that they agree.
pub fn Backlog.date_and_size(self, wave: Wave) -> (Day, Int) {
  first = @days[wave.from].day
  var date = first, size = 0, most = 0
  for MoveDay { day, moves } in @days[wave.from..wave.until] {
    // A move isn't its worker's first if it follows another in the wave.
    var workers = moves
    if @repeats.get(day) is some(by_earlier) {
      for earlier, repeats in by_earlier {
        if earlier >= first { workers -= repeats }
      }
    }

    size += workers
    if workers > most { (date, most) = (day, workers) }
  }

  (date, size)
}

// No later wave has any move of this one's, or from before it.
pub fn Backlog.take_group(edit self, wave: Wave, spells: [Spell], max_gap: Days) -> Group {
  proved require is_by_day(@route.moves) and @fits(wave)
  claim result.from == @route.from and result.to == @route.to
  claim are_together(result.moves.values(), @window)
  claim every worker, move in result.moves {
    @route.moves.has(move)
      and move.is_possible(spells, max_gap)
      and spells[move.leaving].worker == worker
  }

  @judged = wave.until
  Route { from, to, moves } = @route
  first = moves.partition_point(move => move.day < @days[wave.from].day)
  until = moves.partition_point(move => move.day <= @days[wave.until - 1].day)
  Group.new(from, to, moves[first..until].filter(move => move.is_possible(spells, max_gap)), spells)
}
