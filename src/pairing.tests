import random
import ./calendar { Day }
import ./notices { Kind }
import ./spells { End, Start }

fn pair_one_job(events: [(Kind, Day)]) -> Paired {
  var notices = List<Notice>()
  for at, (kind, day) in events {
    notices.push(Notice { id: "n{at}", kind, worker: "ann", employer: "A", day })
  }

  pair(notices, max_gap: 14)
}

fn spans(events: [(Kind, Day)]) -> List<(Start, End)> {
  pair_one_job(events).spells.map(spell => (spell.start, spell.end))
}

fn flaws(events: [(Kind, Day)]) -> List<(Day, Flaw)> {
  pair_one_job(events).ignored.map(ignored => (ignored.notice.day, ignored.flaw))
}

test "a start pairs with the next stop, and either may be missing" {
  expect spans([(:stop, 50), (:start, 10)]) == [(:hire(10), :stop(50))]
  expect spans([(:start, 10)]) == [(:hire(10), :open)]
  expect spans([(:stop, 50)]) == [(:unknown, :stop(50))]
}

test "a short break doesn't end a spell, and a longer one does" {
  expect spans([(:start, 0), (:stop, 50), (:start, 65)]) == [(:hire(0), :open)]
  expect spans([(:start, 0), (:stop, 50), (:start, 66)])
    == [(:hire(0), :stop(50)), (:hire(66), :open)]
}

test "a start and a stop on one day are a one-day job, or renew an open one" {
  expect spans([(:stop, 5), (:start, 5)]) == [(:hire(5), :stop(5))]
  expect spans([(:start, 0), (:start, 50), (:stop, 50), (:stop, 90)]) == [(:hire(0), :stop(90))]
}

test "a second start shows that an ending is missing, unless it's a repeat" {
  expect spans([(:start, 0), (:start, 15)])
    == [(:hire(0), :inferred_from_restart(14)), (:hire(15), :open)]
  expect spans([(:start, 0), (:start, 14)]) == [(:hire(0), :open)]
  expect flaws([(:start, 0), (:start, 14)]) == [(14, :repeated_start)]
}

test "a second stop is ignored" {
  expect spans([(:start, 0), (:stop, 50), (:stop, 90)]) == [(:hire(0), :stop(50))]
  expect flaws([(:start, 0), (:stop, 50), (:stop, 90)]) == [(90, :repeated_stop)]
}

test "a renewal that's filed twice is still one job" {
  events: List<(Kind, Day)> = [(:start, 0), (:stop, 50), (:start, 51), (:start, 51)]
  expect spans(events) == [(:hire(0), :open)]
  expect flaws(events) == [(51, :repeated_start)]
}

// The first contract runs from day 0, and the last until day 300.
fn all_year(between: [(Kind, Day)]) -> List<(Kind, Day)> {
  var events: List<(Kind, Day)> = [(:start, 0), (:stop, 300)]
  events.extend(between)
  events
}

test "an overlap of up to max_gap days renews a job, on its last day" {
  (first, last) = each((100, 100), (100, 101), (100, 114), (5, 10), (0, 0), (0, 14))
  paired = pair_one_job(all_year([(:start, first), (:stop, last)]))
  expect paired.spells
    == [Spell { worker: "ann", employer: "A", start: :hire(0), end: :stop(300), renewed: last }]
  expect paired.ignored == []
}

test "three contracts can overlap at once, and the first start takes the first stop" {
  events = all_year([(:start, 100), (:start, 110), (:stop, 112), (:stop, 124)])
  expect spans(events) == [(:hire(0), :stop(300))] and flaws(events) == []
}

test "an overlap's stop that's filed twice is a repeat, and isn't the one that's left over" {
  events = all_year([(:start, each(99, 100)), (:stop, 100), (:stop, 100)])
  expect spans(events) == [(:hire(0), :stop(300))]
  expect flaws(events) == [(100, :repeated_stop)]
}

test "contracts don't overlap unless each start has a stop of its own, soon enough" {
  expect spans(all_year([(:start, 100), (:stop, 115)]))
    == [(:hire(0), :inferred_from_restart(99)), (:hire(100), :stop(115))]
  expect spans(all_year([(:start, 100), (:start, 100), (:stop, 101)]))
    == [(:hire(0), :inferred_from_restart(99)), (:hire(100), :stop(101))]
  expect spans(all_year([(:start, 100), (:stop, 101), (:start, 200)]))
    == [(:hire(0), :inferred_from_restart(99)), (:hire(100), :stop(101)), (:hire(200), :stop(300))]
}

test "a one-day contract on a job's last day leaves it open" {
  expect spans(all_year([(:start, 300), (:stop, 300)])) == [(:hire(0), :open)]
}

type Name = a | b
type NearDay = Int where 0 <= it <= 30
type SmallGap = Int where 0 <= it <= 3

test "any notices give ordered spells that don't overlap, and each notice is accounted for" (
  events: List<(Name, Name, Kind, NearDay)>,
  max_gap: SmallGap,
  seed: u64,
) {
  var notices = List<Notice>()
  for at, (worker, employer, kind, day) in events {
    notices.push(Notice { id: "n{at}", kind, worker: worker.name, employer: employer.name, day })
  }

  paired = pair(notices, max_gap)
  for at, spell in paired.spells {
    expect spell.enters() <= spell.leaves()
    for earlier in paired.spells[..at] {
      expect (earlier.worker[..], earlier.enters()) <= (spell.worker[..], spell.enters())
      if earlier.worker == spell.worker and earlier.employer == spell.employer {
        expect earlier.leaves() < spell.enters()
      }
    }
  }

  for notice in notices {
    is_in_spell = paired.spells.any(
      spell => spell.worker == notice.worker
        and spell.employer == notice.employer
        and spell.enters() <= notice.day <= spell.leaves()
    )
    expect is_in_spell or paired.ignored.any(ignored => ignored.notice == notice)
  }

  var rng = random.new(seed)
  rng.shuffle(edit notices)
  expect pair(notices, max_gap) == paired
}
