import random
import ./calendar { Day }
import ./notices { Kind }
import ./spells { End, Start }

fn pair_one_job(events: [(Kind, Day)], max_gap: Days = 14) -> Paired {
  var notices = List<Notice>()
  for at, (kind, day) in events {
    notices.push(Notice { id: "n{at}", kind, worker: "ann", employer: "A", day })
  }

  pair(notices, max_gap)
}

fn spans(events: [(Kind, Day)]) -> List<(Start, End)> {
  pair_one_job(events).spells.map(spell => (spell.start, spell.end))
}

fn flaws(events: [(Kind, Day)]) -> List<(Day, Flaw)> {
  pair_one_job(events).ignored.map(ignored => (ignored.notice.day, ignored.flaw))
}

test "a start pairs with the next stop, and either may be missing" {
  expect spans([(:stop, 50), (:start, 10)]) == [(:hire(10), :stop(50))]
  expect spans([(:start, 10)]) == [(:hire(10), :open)]
  expect spans([(:stop, 50)]) == [(:unknown, :stop(50))]
}

test "a short break doesn't end a spell, and a longer one does" {
  expect spans([(:start, 0), (:stop, 50), (:start, 65)]) == [(:hire(0), :open)]
  expect spans([(:start, 0), (:stop, 50), (:start, 66)])
    == [(:hire(0), :stop(50)), (:hire(66), :open)]
}

test "a start and a stop on one day are a one-day job, or renew an open one" {
  expect spans([(:stop, 5), (:start, 5)]) == [(:hire(5), :stop(5))]
  expect spans([(:start, 0), (:start, 50), (:stop, 50), (:stop, 90)]) == [(:hire(0), :stop(90))]
}

test "a second start shows that an ending is missing, unless it's a repeat" {
  expect spans([(:start, 0), (:start, 15)])
    == [(:hire(0), :inferred_from_restart(14)), (:hire(15), :open)]
  expect spans([(:start, 0), (:start, 14)]) == [(:hire(0), :open)]
  expect flaws([(:start, 0), (:start, 14)]) == [(14, :repeated_start)]
}

test "a second stop is ignored" {
  expect spans([(:start, 0), (:stop, 50), (:stop, 90)]) == [(:hire(0), :stop(50))]
  expect flaws([(:start, 0), (:stop, 50), (:stop, 90)]) == [(90, :repeated_stop)]
}

test "a renewal that's filed twice is still one job" {
  events: List<(Kind, Day)> = [(:start, 0), (:stop, 50), (:start, 51), (:start, 51)]
  expect spans(events) == [(:hire(0), :open)]
  expect flaws(events) == [(51, :repeated_start)]
}

// The first contract runs from day 0, and the last until day 300.
fn all_year(between: [(Kind, Day)]) -> List<(Kind, Day)> {
  var events: List<(Kind, Day)> = [(:start, 0), (:stop, 300)]
  events.extend(between)
  events
}

test "an overlap of up to max_gap days renews a job, on its last day" {
  (first, last) = each((100, 100), (100, 101), (100, 114), (5, 10), (0, 0), (0, 14))
  paired = pair_one_job(all_year([(:start, first), (:stop, last)]))
  expect paired.spells
    == [Spell { worker: "ann", employer: "A", start: :hire(0), end: :stop(300), renewed: last }]
  expect paired.ignored == []
}

test "three contracts can overlap at once, and the first start takes the first stop" {
  events = all_year([(:start, 100), (:start, 110), (:stop, 112), (:stop, 124)])
  expect spans(events) == [(:hire(0), :stop(300))] and flaws(events) == []
}

test "an overlap's stop that's filed twice is a repeat, and isn't the one that's left over" {
  events = all_year([(:start, each(99, 100)), (:stop, 100), (:stop, 100)])
  expect spans(events) == [(:hire(0), :stop(300))]
  expect flaws(events) == [(100, :repeated_stop)]
}

test "contracts don't overlap unless each start has a stop of its own, soon enough" {
  expect spans(all_year([(:start, 100), (:stop, 115)]))
    == [(:hire(0), :inferred_from_restart(99)), (:hire(100), :stop(115))]
  expect spans(all_year([(:start, 100), (:start, 100), (:stop, 101)]))
    == [(:hire(0), :inferred_from_restart(99)), (:hire(100), :stop(101))]
  expect spans(all_year([(:start, 100), (:stop, 101), (:start, 200)]))
    == [(:hire(0), :inferred_from_restart(99)), (:hire(100), :stop(101)), (:hire(200), :stop(300))]
}

test "a one-day contract on a job's last day leaves it open" {
  expect spans(all_year([(:start, 300), (:stop, 300)])) == [(:hire(0), :open)]
}

type Name = a | b
type NearDay = Int where 0 <= it <= 30
type SmallGap = Int where 0 <= it <= 3

test "any notices give ordered spells that don't overlap, and each notice is accounted for" (
  events: List<(Name, Name, Kind, NearDay)>,
  max_gap: SmallGap,
  seed: u64,
) {
  var notices = List<Notice>()
  for at, (worker, employer, kind, day) in events {
    notices.push(Notice { id: "n{at}", kind, worker: worker.name, employer: employer.name, day })
  }

  paired = pair(notices, max_gap)
  for at, spell in paired.spells {
    expect spell.enters() <= spell.leaves()
    for earlier in paired.spells[..at] {
      expect (earlier.worker[..], earlier.enters()) <= (spell.worker[..], spell.enters())
      if earlier.worker == spell.worker and earlier.employer == spell.employer {
        expect earlier.leaves() < spell.enters()
      }
    }
  }

  for notice in notices {
    is_in_spell = paired.spells.any(
      spell => spell.worker == notice.worker
        and spell.employer == notice.employer
        and spell.enters() <= notice.day <= spell.leaves()
    )
    expect is_in_spell or paired.ignored.any(ignored => ignored.notice == notice)
  }

  var rng = random.new(seed)
  rng.shuffle(edit notices)
  expect pair(notices, max_gap) == paired
}

// A contract begins this many days after the one before it stops, and outlasts that one.
type Contract { days_after: Handover, days_longer: Extension }
type Handover = Int where -14 <= it <= 15
type Extension = Int where 1 <= it <= 40

test "contracts are one job, if no break or overlap is longer than max_gap days" (
  first_stop: NearDay,
  contracts: List<Contract>,
) {
  var first: Day = 0, last: Day = first_stop
  var events: List<(Kind, Day)> = [(:start, first), (:stop, last)]
  for Contract { days_after, days_longer } in contracts {
    first = max(first, last + days_after)
    last = max(first, last + days_longer)
    events.extend([(:start, first), (:stop, last)])
  }

  expect spans(events) == [(:hire(0), :stop(last))]
  expect flaws(events) == []
}

// A slow model of one worker at one employer, which follows NOTES.md a day at a time.
type Model {
  starts: List<Day>,
  stops: List<Day>,
  max_gap: Days,
  spells: List<Spell> = [],
  flaws: List<(Day, Flaw)> = [],
}

fn Model.run(edit self, last_day: Day) {
  var day: Day = 0
  while day <= last_day {
    is_open = @spells.last()?.end == End.open
    overlapping = @starts.filter(start => start >= day).sorted()
    openers = if is_open { 0 } else { 1 }
    if overlapping.get(openers) == day
        and @renewal(overlapping[openers..], last_day) is some(found) {
      (renewed, repeats, leftover) = found
      if not is_open { @start(day) }
      @spells[@spells.size - 1].renewed = renewed
      for repeat in repeats { @flaws.push((repeat, :repeated_stop)) }
      day = leftover
      continue
    }

    for kind in if is_open { [Kind.stop, Kind.start] } else { [Kind.start, Kind.stop] } {
      times = (if kind is :start { @starts } else { @stops }).count(other => other == day)
      for _ in 0..times {
        if kind is :start { @start(day) } else { @stop(day) }
      }
    }

    day += 1
  }
}

// Tries each day as that of the stop that's left over. Returns the last day of the overlaps, the
// stops that no start needed, and that day.
fn Model.renewal(self, starts: [Day], last_day: Day) -> (Day, List<Day>, Day)? {
  for leftover in starts[0] + 1..=last_day {
    if not @stops.has(leftover) or starts.has(leftover) { continue }
    var unused = @stops.filter(stop => starts[0] <= stop < leftover).sorted(), used = List<Day>()
    earlier = starts.filter(start => start < leftover)
    for start in earlier {
      if unused.find_where(stop => 0 <= stop - start <= @max_gap) is some(at) {
        used.push(unused.remove(at))
      }
    }

    if used.size == earlier.size { return (try used.max(), unused, leftover) }
  }

  none
}

fn Model.start(edit self, day: Day) {
  if edit @spells.last() is some(spell) {
    match spell.end {
      :open if day - spell.latest_start() <= @max_gap => return @flaws.push((day, :repeated_start))
      :open => spell.end = :inferred_from_restart(day - 1)
      :stop(last) if day <= last + @max_gap + 1 => {
        spell = Spell { ..spell, end: :open, renewed: day }
        return
      }
      else => {}
    }
  }

  @spells.push(Spell { worker: "ann", employer: "A", start: :hire(day), end: :open })
}

fn Model.stop(edit self, day: Day) {
  if @spells.is_empty() {
    @spells.push(Spell { worker: "ann", employer: "A", start: :unknown, end: :open })
  }

  edit spell = @spells[@spells.size - 1]
  if spell.end is :open { spell.end = :stop(day) } else { @flaws.push((day, :repeated_stop)) }
}

type Fortnight = Int where 0 <= it <= 13

test "any notices are paired as a slow model pairs them" (
  starts: List<Fortnight>,
  stops: List<Fortnight>,
  max_gap: SmallGap,
) {
  var model = Model {
    starts: starts.map(day => Day(day)),
    stops: stops.map(day => Day(day)),
    max_gap,
  }

  model.run(last_day: 13)
  events = model.starts.map(day => (Kind.start, day)) + model.stops.map(day => (Kind.stop, day))
  paired = pair_one_job(events, max_gap)
  expect paired.spells == model.spells
  expect paired.ignored.map(ignored => (ignored.notice.day, ignored.flaw)) == model.flaws
}
