// Finds the waves among the moves between two employers, and dates them.
import ./calendar { Day, Period }
import ./criteria { GroupSize, Window }
import ./moves { Move }
import ./spells { Spell }

// The moves between two employers, counted by day. Thousands of transfers may each rule out a few
// of them, so finding the next wave again mustn't take a pass over the moves themselves.
pub type Flow {
  pub readonly window: Window,
  entries: List<Entry> = [],  // There's one for each move.
  days: List<Tally> = [],
  judged: Size = 0,  // How many of the days have had their turn.
  // How many moves follow another by the same worker within a window, by their day and then that
  // one's.
  repeats: Map<Day, Map<Day, Int>> = Map(),
}
  claim are_in_order(@days)

type Tally { day: Day, moves: Int }

// `tally` is a position in `days`. `previous` and `next` are the same worker's nearest moves that
// haven't been ruled out.
type Entry { tally: Size, previous: Size?, next: Size? = none, is_ruled_out: Bool = false }

// The moves during `starts`. Each worker counts once, by their first, and most of those are on
// `day`.
pub data Wave { starts: Period, day: Day, workers: Int }

// A range of positions in a list of days, and how many moves they have.
type Span { from: Size, until: Size, moves: Int }

pub spec fn is_by_day(moves: [Move]) -> Bool {
  every j in 0..moves.size {
    every i in 0..j { moves[i].day <= moves[j].day }
  }
}

spec fn are_in_order(days: [Tally]) -> Bool {
  every j in 0..days.size {
    every i in 0..j { days[i].day <= days[j].day }
  }
}

spec fn Span.fits(self, days: [Tally], window: Int) -> Bool {
  @from < @until <= days.size and days[@until - 1].day < days[@from].day + window
}

pub fn Flow.new(moves: [Move], spells: [Spell], window: Window) -> Flow {
  proved require is_by_day(moves)
  claim result.window == window

  var flow = Flow { window }, latest = Map<Text, Size>()
  for at, move in moves {
    invariant every tally in flow.days { at > 0 and tally.day <= moves[at - 1].day }

    if flow.days.last()?.day != move.day { flow.days.push(Tally { day: move.day, moves: 0 }) }
    previous = latest.put(spells[move.leaving].worker, at)
    if previous is some(earlier) { flow.entries[earlier].next = at }
    flow.entries.push(Entry { tally: flow.days.size - 1, previous })
    flow.count(at, 1)
  }

  flow
}

// Stops counting the move at this position among those that the flow was made from.
pub fn Flow.rule_out(edit self, at: Size) {
  Entry { previous, next, is_ruled_out, .. } = @entries[at]
  if is_ruled_out { return }
  @count(at, -1)
  @entries[at].is_ruled_out = true
  if previous is some(earlier) { @entries[earlier].next = next }
  if next is some(later) {
    @count(later, -1)
    @entries[later].previous = previous
    @count(later, 1)
  }
}

fn Flow.count(edit self, at: Size, amount: Int) {
  entry = @entries[at]
  @days[entry.tally].moves += amount
  previous = entry.previous else return
  (day, earlier) = (@days[entry.tally].day, @days[@entries[previous].tally].day)
  if day - earlier < @window {
    @repeats.get_or_insert(day, Map()).get_or_insert(earlier, 0) += amount
  }
}

// No later wave has any move of this one's, or from before it.
pub fn Flow.pass(edit self, wave: Wave) {
  @judged = @days.partition_point(tally => tally.day <= wave.starts.last)
}

// The fullest window is a wave, and so is the fullest on each side of it, and so on. Cutting time
// into fixed windows could split a group, and joining neighboring moves would make one of a steady
// trickle.
pub fn Flow.next_wave(self, min_moves: GroupSize) -> Wave? {
  claim if result is some(wave) { wave.starts.last - wave.starts.first < @window }

  days = @days[@judged..]
  var first: Span? = none, records = List<Span>()
  loop {
    invariant if first is some(span) { span.fits(days, @window) }

    limit = first?.from else days.size
    while records.last() is some(record) and record.until > limit { records.pop() }
    climb(edit records, days, limit, @window, min_moves)
    first = some(records.last() else break)
  }

  Span { from, until, .. } = try first
  @wave_on(days[from..until])
}

// A record is a window before `limit` that has `min_moves`, and is fuller than all before it. This
// goes on from the last of `records`, until it has one that no window beginning within it beats.
// That's a wave, since a fuller one further on can't cut it short. Beginning afresh each time would
// make a growing flow slow.
fn climb(
  edit records: List<Span>,
  days: [Tally],
  limit: Size,
  window: Window,
  min_moves: GroupSize,
) {
  proved require are_in_order(days) and limit <= days.size
  proved require every record in records { record.fits(days, window) }
  claim every record in records { record.fits(days, window) }

  start = records.last()?.from else 0
  var until = start, moves = 0
  for from in start..limit {
    invariant until <= days.size
      and (from >= limit or until == start or days[until - 1].day < days[from].day + window)

    if records.last() is some(record) and from >= record.until { break }
    while until < limit and days[until].day < days[from].day + window {
      moves += days[until].moves
      until += 1
    }

    if moves >= min_moves and moves > (records.last()?.moves else 0) {
      records.push(Span { from, until, moves })
    }

    moves -= days[from].moves
  }
}

// If two days are equally busy, the earlier is the wave's.
fn Flow.wave_on(self, days: [Tally]) -> Wave {
  claim result.starts.first == days[0].day and result.starts.last == days[days.size - 1].day

  starts = Period { first: days[0].day, last: days[days.size - 1].day }
  var wave = Wave { starts, day: starts.first, workers: 0 }, most = 0
  for Tally { day, moves } in days {
    var workers = moves
    if @repeats.get(day) is some(by_earlier) {
      for earlier, repeats in by_earlier {
        if starts.has(earlier) { workers -= repeats }
      }
    }

    wave.workers += workers
    if workers > most { (wave.day, most) = (day, workers) }
  }

  wave
}
