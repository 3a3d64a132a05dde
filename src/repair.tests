// Tries the rules in NOTES.md on generated economies.
import random
import time { YearMonth }
import ./calendar { Day, Days, Period, earliest_day, latest_day }
import ./counts { Counts, Unbalanced }
import ./economy { Economy, register_of }
import ./moves { Move }
import ./notices { Kind }
import ./register { Row }
import ./spells { End, Spell }

type Firm = a | b | c
type Worker = Int where 0 <= it <= 11
type Offset = Int where 0 <= it <= 60

// Something that happens to all the workers from `first` on, or all those before it. With few
// workers, firms and days, the groups are near a handful in size and get in each other's way.
type Event { action: Action, first: Worker, is_before: Bool, offset: Offset }
type Action = start(Firm) | stop(Firm) | move(Firm, Firm)

// The days begin here, so that both ends of the calendar get tried.
table Era  | origin: Int {
  earliest | earliest_day
  ordinary | 0
  latest   | latest_day - 60
}

const tight = Criteria {
  min_group: 6,
  window: 5,
  min_share: 60,
  max_gap: 2,
  min_off_season: 5,
  max_off_season: 20,
}

fn notices_of(events: [Event], era: Era) -> List<Notice> {
  var economy = Economy.new()
  for Event { action, first, is_before, offset } in events {
    (from, until) = if is_before { (0, Int(first)) } else { (Int(first), 12) }
    day = era.origin + offset
    match action {
      :start(firm) => economy.start(from, until, firm.name, day)
      :stop(firm) => economy.stop(from, until, firm.name, day)
      :move(source, target) => {
        economy.stop(from, until, source.name, max(day - 1, era.origin))
        economy.start(from, until, target.name, day)
      }
    }
  }

  economy.notices
}

fn Spell.covers(self, day: Int) -> Bool { @enters() <= day <= (@last_day() else latest_day) }

// The spells of each job, as the histories table numbers them.
fn jobs_of(history: History) -> List<List<Spell>> {
  var jobs = Map<(Text, Int), List<Spell>>()
  for at, number in history.job_numbers() {
    jobs.get_or_insert((copy history.spells[at].worker, number), []).push(history.spells[at])
  }

  jobs.values()
}

test "the counts are those of whole jobs, whose spells follow with no gap or overlap" (
  events: List<Event>,
  era: Era,
) {
  expect_whole_jobs(repair(notices_of(events, era), tight).history, era)
}

fn expect_whole_jobs(history: History, era: Era) {
  jobs = jobs_of(history)
  for job in jobs {
    for at in 1..job.size { expect job[at - 1].last_day() == job[at].enters() - 1 }
  }

  // This model knows nothing of transfers. It only sees when each job begins and ends.
  spans = jobs.map(job => (job[0].enters(), job[job.size - 1].last_day() else (latest_day + 1)))
  days =
    List.filled_by(61, offset => Period { first: era.origin + offset, last: era.origin + offset })
  for at, row in counts.count(history, days) {
    day = days[at].first
    expect row.opening == spans.count(((first, last)) => first < day <= last)
    expect row.hires == spans.count(((first, _)) => first == day)
    expect row.departures == spans.count(((_, last)) => last == day)
    expect row.closing == spans.count(((first, last)) => first <= day < last)
  }
}

test "nobody has two spells at one employer at once" (events: List<Event>, era: Era) {
  expect_apart(repair(notices_of(events, era), tight).history.spells)
}

fn expect_apart(spells: [Spell]) {
  for at, spell in spells {
    expect not spells[..at].any(
      earlier => earlier.worker == spell.worker
        and earlier.employer == spell.employer
        and earlier.covers(spell.enters())
    )
  }
}

test "nobody is transferred without more than five others close in time" (
  events: List<Event>,
  era: Era,
) {
  spells = repair(notices_of(events, era), tight).history.spells
  transfers = spells.filter_map(spell => if spell.start is :transfer(day, previous) {
    (copy spell.worker, "{spells[previous].employer}>{spell.employer}", day)
  } else {
    none
  })

  for (_, route, day) in transfers {
    together = transfers.filter(other => other.1 == route and (other.2 - day).abs() < tight.window)
    expect Set.of(together.map(other => copy other.0)).size > 5
  }
}

test "every reported stop is a notice's, and a departure with none is marked as inferred" (
  events: List<Event>,
  era: Era,
) {
  notices = notices_of(events, era)
  for spell in repair(notices, tight).history.spells {
    if spell.end is :stop(day) | :transfer(_, some(day)) {
      expect notices.any(
        notice => notice.kind is :stop
          and notice.day == day
          and notice.worker == spell.worker
          and notice.employer == spell.employer
      )
    }
  }
}

test "every notice is listed as ignored, or fits a repaired spell" (events: List<Event>, era: Era) {
  notices = notices_of(events, era)
  repaired = repair(notices, tight)
  for notice in notices {
    fits_a_spell = repaired.history.spells.any(
      spell => spell.worker == notice.worker
        and spell.employer == notice.employer
        and (spell.covers(notice.day)
          or (notice.kind is :stop and spell.reported_stop() == notice.day))
    )
    expect fits_a_spell or repaired.ignored.any(ignored => ignored.notice == notice)
  }
}

test "the order of the notices changes nothing" (events: List<Event>, era: Era, seed: u64) {
  var notices = notices_of(events, era)
  expected = repair(notices, tight)
  var rng = random.new(seed)
  rng.shuffle(edit notices)
  shuffled = repair(notices, tight)
  expect shuffled.history.spells == expected.history.spells
  expect shuffled.findings == expected.findings and shuffled.ignored == expected.ignored
}

type Length = Int where 1 <= it <= 120
type Stint { days_away: Length, days_at_work: Length }
type Midway = Int where 20 <= it <= 400

// Forty people work at A throughout, and each casual worker comes and goes. If `renumbered` is
// given, A becomes B on that day, and it dismisses and rehires whoever is there.
fn weekly_counts(casuals: [List<Stint>], renumbered: Day?) -> List<Counts> {
  var economy = Economy.new()
  economy.start(100, 140, "A", 0)
  if renumbered is some(day) { economy.move(100, 140, "A", "B", day) }
  change = renumbered else latest_day
  for worker, stints in casuals {
    var last = 0
    for stint in stints {
      first = last + stint.days_away
      last = first + stint.days_at_work - 1
      economy.start(worker, worker + 1, if first < change { "A" } else { "B" }, first)
      if first < change <= last { economy.move(worker, worker + 1, "A", "B", change) }
      economy.stop(worker, worker + 1, if last < change { "A" } else { "B" }, last)
    }
  }

  weeks = List.filled_by(100, week => Period { first: week * 7, last: week * 7 + 6 })
  counts.count(economy.repaired().history, weeks)
}

test "renumbering an employer changes no figure" (casuals: [List<Stint>; 4], day: Midway) {
  expect weekly_counts(casuals, day) == weekly_counts(casuals, none)
}

test "groups are listed by date, which is the day when most of their own workers moved" (
  events: List<Event>,
  era: Era,
) {
  findings = repair(notices_of(events, era), tight).findings
  expect findings.map(finding => finding.day).is_sorted()
  for finding in findings {
    days = finding.group.moves.map((_, move) => move.day).sorted()
    expect days.min_by(day => -days.count(other => other == day)) == finding.day
  }
}

type Soon = Int where 0 <= it <= 12

// Twelve of A's 28 workers are spun off to B, with six others whose stop notices confirm it. Later,
// each four of the 28 go on to C on a day of their own.
fn findings_after_spin_off(files_stops: Bool, days: [Soon]) -> List<Finding> {
  var economy = Economy.new()
  economy.start(0, 28, "A", 0)
  economy.start(0, 12, "B", 50)
  economy.move(28, 34, "A", "B", 50)
  if files_stops { economy.stop(0, 12, "A", 49) }
  for at, day in days {
    economy.move(at * 4, at * 4 + 4, if at < 3 { "B" } else { "A" }, "C", 100 + day)
  }

  repair(economy.notices, tight).findings.filter(finding => finding.group.to == "C")
}

test "whether all of a spin-off had stop notices changes no later group" (days: [Soon; 7]) {
  expect findings_after_spin_off(false, days) == findings_after_spin_off(true, days)
}

// Twelve people start at `employer`, and one more on day `newcomer`. Some of them have jobs that
// were never stopped at firms that have since gone quiet. If `is_renumbered`, the twelve move to a
// new number, each four on a day of their own.
type Crowd {
  open_jobs: List<(Firm, Worker)>,
  employer: Name,
  days: [Stagger; 3],
  newcomer: Stagger,
}

type Stagger = Int where 0 <= it <= 4

table Name | id: Str {
  first    | "A"
  last     | "z"
}

fn Crowd.daily_counts(self, is_renumbered: Bool) -> List<Counts> {
  var economy = Economy.new()
  for (firm, first) in @open_jobs { economy.start(first, 13, firm.name, 0) }
  economy.start(0, 12, @employer.id, 10)
  economy.start(12, 13, if is_renumbered { "new" } else { @employer.id }, 100 + @newcomer)
  for at, day in @days {
    if is_renumbered {
      economy.move(at * 4, at * 4 + 4, @employer.id, "new", 100 + day)
    }
  }

  // The firms hire again, so that the first twelve starts aren't a reorganization.
  for firm in Firm.all { economy.start(20, 21, firm.name, 50) }
  days = List.filled_by(10, offset => Period { first: 97 + offset, last: 97 + offset })
  counts.count(repair(economy.notices, tight).history, days)
}

test "renumbering changes no figure, whatever jobs the staff have open elsewhere" (crowd: Crowd) {
  expect crowd.daily_counts(is_renumbered: true) == crowd.daily_counts(is_renumbered: false)
}

type Headcount = Int where 0 <= it <= 20
type Slack = Int where -14 <= it <= 14

// A is bought by B. Those who work at both just stop at A, each on a day of their own.
test "however many staff a buyer shares, a large group is a merger and a handful links nothing" (
  movers: Headcount,
  shared_stops: List<Slack>,
) {
  var economy = Economy.new()
  economy.start(0, movers, "A", 0)
  economy.move(0, movers, "A", "B", 500)
  economy.start(30, 50, "B", 0)
  for at, slack in shared_stops {
    for firm in ["A", "B"] { economy.start(100 + at, 101 + at, firm, 0) }
    economy.stop(100 + at, 101 + at, "A", 500 + slack)
  }

  if movers >= 10 {
    expect economy.findings() == ["A>B merger {movers}"]
    expect economy.flows() == (0, shared_stops.size)
  } else {
    expect economy.findings() == []
    expect economy.flows() == (movers, movers + shared_stops.size)
  }
}

type Bystander = Int where 20 <= it <= 22

// Twenty people move from a to b on days 7 and 8. Three others have any notices around then.
test "the old employer's jobs are counted, but for those that end as their worker is at the new one" (
  events: List<(Kind, Bystander, Firm, Soon)>,
) {
  var economy = Economy.new()
  economy.move(0, 10, "a", "b", 7)
  economy.move(10, 20, "a", "b", 8)
  for (kind, worker, firm, day) in events { economy.file(kind, worker, worker + 1, firm.name, day) }
  spells = pairing.pair(economy.notices, tight.max_gap).spells
  Finding { starts, group, evidence, .. } = repair(economy.notices, tight).findings[0]

  var from_jobs = 0
  for at, spell in spells {
    is_in_group = group.moves.any((_, move) => move.leaving == at)
    has_stopped = spell.end is :stop(day) and day <= starts.last + tight.max_gap
    is_at_target = spells.any(
      other => other.worker == spell.worker and other.employer == "b" and other.covers(starts.last)
    )
    if spell.employer == "a"
        and spell.enters() <= starts.last
        and spell.leaves() >= starts.first - 1 - tight.max_gap
        and (is_in_group or not has_stopped or not is_at_target) {
      from_jobs += 1
    }
  }

  expect evidence.from_jobs == from_jobs
}

type Brief = Int where 0 <= it <= 3
type Sequel = nothing | new_job(days_later: Stagger) | same_job_again

// The staff of a silent firm all start at b, with no stop notices. Each stops there within days.
test "a silent firm's jobs go on, if most of the new ones end at once and lead nowhere" (
  stays: [(Brief, Sequel); 6],
) {
  var economy = Economy.new(), second_jobs = 0
  economy.start(0, 6, "a", 0)
  economy.start(0, 6, "b", 100)
  for worker, (length, sequel) in stays {
    last = 100 + length
    economy.stop(worker, worker + 1, "b", last)
    match sequel {
      :nothing => {}
      :new_job(days_later) => economy.start(worker, worker + 1, "c{worker}", last + 1 + days_later)
      // These are far apart, so that they don't make a second group.
      :same_job_again => economy.start(worker, worker + 1, "b", 110 + 10 * worker)
    }

    moves_on = sequel is :new_job(days_later) and days_later <= tight.max_gap
    if length <= tight.max_gap and not moves_on { second_jobs += 1 }
  }

  for spell in repair(economy.notices, tight).history.spells {
    if spell.employer == "a" {
      expect spell.end == if second_jobs > 3 { End.open } else { End.transfer(99, none) }
    }
  }
}

// A row of the register, and one more move by its route that gives it something to cover.
type Deal {
  from: Firm,
  to: Firm,
  kind: register.Kind,
  movers: Worker,
  stop: Offset,
  start: Offset,
  ends: (Offset, Offset),
}

// The rows that a register would be refused for are left out, but their moves still happen.
fn with_deals(events: [Event], deals: [Deal], era: Era) -> (List<Notice>, Register) {
  var economy = Economy { criteria: tight, notices: notices_of(events, era) }
  for Deal { from, to, kind, movers, stop, start, ends } in deals {
    economy.stop(0, movers, from.name, era.origin + stop)
    economy.start(0, 12, to.name, era.origin + start)
    (first, last) = (era.origin + min(ends.0, ends.1), era.origin + max(ends.0, ends.1))
    clashes = economy.rows.any(
      row => row.from == from.name
        and row.to == to.name
        and row.period.first <= last
        and first <= row.period.last
    )
    if from != to and not clashes { economy.register(from.name, to.name, kind, first, last) }
  }

  (economy.notices, register_of(economy.rows))
}

// The stop is up to max_gap days after the start, or leaves a break of up to that many before it.
fn model_is_near(stop: Day, start: Day) -> Bool {
  if stop >= start { stop - start <= tight.max_gap } else { start - stop - 1 <= tight.max_gap }
}

// Whether the row covers a move between these two spells, as far as they now show.
fn model_covers(row: Row, spells: [Spell], leaving: Size, joining: Size) -> Bool {
  (before, after) = (spells[leaving], spells[joining])
  :hire(day) = after.start else return false
  latest = spells.find_last_where(
    spell => spell.worker == after.worker and spell.employer == row.from and spell.enters() < day
  )
  after.employer == row.to
    and row.period.first <= day <= row.period.last
    and latest == leaving
    and day > max(before.latest_start(), earliest_day)
    and match before.end {
      :open | :inferred_from_restart(_) => true
      :stop(stop) => after.leaves() >= stop
        and (model_is_near(stop, day) or row.period.first <= stop <= row.period.last)
      else => false
    }
}

// Each of `moves` is the positions of an old spell and a new one. The spells at the positions in
// `left_out` aren't counted.
fn model_from_jobs(
  from: Str,
  to: Str,
  spells: [Spell],
  moves: [(Size, Size)],
  left_out: List<Size> = [],
) -> Int {
  Period { first, last } =
    Period.around(moves.map(move => Day(spells[move.1].enters()))) else panic("there are moves")
  var jobs = 0
  for at, spell in spells {
    if left_out.has(at) { continue }
    is_around = spell.enters() <= last and (spell.last_day() else last) >= first - 1 - tight.max_gap
    has_stopped = spell.reported_stop() is some(day) and day <= last + tight.max_gap
    is_at_target = spells.any(
      other => other.worker == spell.worker and other.employer == to and other.covers(last)
    )
    if moves.any(move => move.0 == at)
        or spell.employer == from and is_around and not (has_stopped and is_at_target) {
      jobs += 1
    }
  }

  jobs
}

test "the rows cover, transfer and keep apart what a slow model says" (
  events: List<Event>,
  deals: List<Deal>,
  era: Era,
) {
  set_time_limit(120s)
  (notices, register) = with_deals(events, deals, era)
  repaired = repair(notices, tight, register)
  unrepaired = pairing.pair(notices, tight.max_gap).spells
  var spells = copy unrepaired
  for at, row in register.rows {
    var covered = List<(Size, Size)>(), earliest = Map<Text, (Size, Size)>()
    for joining, spell in spells {
      for leaving in 0..joining {
        if spells[leaving].worker == spell.worker
            and model_covers(row, unrepaired, leaving, joining)
            and model_covers(row, spells, leaving, joining) {
          covered.push((leaving, joining))
          if not earliest.has(spell.worker) { earliest[spell.worker] = (leaving, joining) }
        }
      }
    }

    outcome = if row.kind is :unrelated {
      "kept_apart"
    } else if earliest.size >= 6 {
      "linked"
    } else {
      "too_few"
    }

    expect repaired.matches[at].workers == earliest.size
    expect repaired.matches[at].outcome.name == outcome
    if outcome == "too_few" { continue }
    if outcome == "linked" {
      finding = repaired.findings.first_where(
        found => found.group.from == row.from
          and found.group.to == row.to
          and row.period.has(found.day)
      ) else panic("a linked row has a group")
      expect finding.evidence.from_jobs
        == model_from_jobs(row.from, row.to, spells, earliest.values())
    }

    for (leaving, joining) in covered {
      day = spells[joining].enters()
      is_moved = outcome == "linked" and earliest.values().has((leaving, joining))
      expect (repaired.history.spells[joining].start == :transfer(day, leaving)) == is_moved
      if is_moved {
        spells[leaving].end = :transfer(day - 1, spells[leaving].reported_stop())
        spells[joining].start = :transfer(day, leaving)
        expect repaired.history.spells[leaving].end == spells[leaving].end
      }
    }
  }

  expect_whole_jobs(repaired.history, era)
  expect_apart(repaired.history.spells)
}

test "rows that cover too few change nothing" (events: List<Event>, deals: List<Deal>, era: Era) {
  set_time_limit(120s)
  (notices, register) = with_deals(events, deals, era)
  repaired = repair(notices, tight, register)
  rows =
    repaired.matches.filter(found => found.outcome is not :too_few).map(found => copy found.row)
  without = repair(notices, tight, register_of(rows))
  expect without.history.spells == repaired.history.spells
  expect without.findings == repaired.findings
}

// Counts a firm's jobs from the days that the histories table shows.
fn model_counts(spells: [Spell], firm: Firm, period: Period) -> Counts {
  own = spells.filter(spell => spell.employer == firm.name)
  Counts {
    opening: own.count(spell => spell.outlasts(period.first - 1)),
    hires: own.count(spell => spell.start is :hire(day) | :recall(day) and period.has(day)),
    departures: own.count(
      spell => spell.end is not :transfer(_, _)
        and spell.last_day() is some(day)
        and period.has(day)
    ),
    closing: own.count(spell => spell.outlasts(period.last)),
    recalls: own.count(spell => spell.start is :recall(day) and period.has(day)),
  }
}

// The spell includes this day, and its job goes on after it, here or at another employer.
fn Spell.outlasts(self, day: Int) -> Bool {
  @covers(day) and (@last_day() != day or @end is :transfer(_, _))
}

test "an employer's counts are a slow model's, or are refused if transfers changed its jobs" (
  events: List<Event>,
  deals: List<Deal>,
  era: Era,
) {
  set_time_limit(120s)
  (notices, register) = with_deals(events, deals, era)
  history = repair(notices, tight, register).history
  for week in 0..8 {
    period = Period { first: era.origin + week * 7, last: era.origin + week * 7 + 6 }
    var net = Map<Text, Int>()
    for spell in history.spells {
      if spell.start is :transfer(day, previous) and period.has(day) {
        net.get_or_insert(spell.employer, 0) += 1
        net.get_or_insert(history.spells[previous].employer, 0) -= 1
      }
    }

    for firm in Firm.all {
      net_transfers = net.get(firm.name) else 0
      rows = counts.count_employer(history, firm.name, [period]) catch refusal {
        expect net_transfers != 0 and refusal == Unbalanced { at: 0, net_transfers }
        continue
      }

      expect net_transfers == 0 and rows == [model_counts(history.spells, firm, period)]
    }
  }
}

test "if the notices name only one employer, its counts are the whole counts" (
  events: List<Event>,
  deals: List<Deal>,
  era: Era,
) {
  set_time_limit(120s)
  (notices, register) = with_deals(events, deals, era)
  history = repair(notices.filter(notice => notice.employer == "a"), tight, register).history
  days =
    List.filled_by(61, offset => Period { first: era.origin + offset, last: era.origin + offset })
  expect counts.count_employer(history, "a", days) == counts.count(history, days)
}

type Team = Int where 3 <= it <= 9
type Wait = Int where 1 <= it <= 6

// A crew begins at a, and goes from firm to firm. It stops at the one that it's at, or files no
// stop there, and starts at the next after some days.
type Crew { workers: Team, hops: [Hop; 3] }
type Hop { to: Stopover, days_later: Wait, stop: Lag? }
type Stopover = a | b | c | d
type Lag = Int where -4 <= it <= 2  // The days from the new start to the stop.

fn economy_of(crews: [Crew]) -> Economy {
  var economy = Economy.new(), first = 0
  for crew in crews {
    until = first + crew.workers
    var firm = Stopover.a, day = 100
    economy.start(first, until, firm.name, 0)
    for hop in crew.hops {
      day += hop.days_later
      if hop.stop is some(lag) { economy.stop(first, until, firm.name, day + lag) }
      firm = hop.to
      economy.start(first, until, firm.name, day)
    }

    first = until
  }

  economy
}

// `moves` is one route's, in order of day. Returns those of its earliest group.
fn model_first_window(moves: [Move]) -> List<Move> {
  windows =
    moves.map(first => moves.filter(move => first.day <= move.day < first.day + tight.window))
  fullest = windows.min_by(window => -window.size) else return []
  if fullest.size < tight.min_group { return [] }
  earlier = model_first_window(moves.filter(move => move.day < fullest[0].day))
  if earlier.is_empty() { fullest } else { earlier }
}

// A group that's waiting to be judged. `moves` has each worker's first, and `last` is the day of
// the latest move in its window.
type Waiting { day: Day, from: Text, to: Text, moves: List<Move>, last: Day }

// Works out every route's earliest group afresh, and returns the one whose turn it is.
fn model_next_group(spells: [Spell], moves: [Move]) -> Waiting? {
  routes =
    moves.group_by(move => (copy spells[move.leaving].employer, copy spells[move.joining].employer))
  var waiting = List<Waiting>()
  for (from, to), on_route in routes {
    window = model_first_window(on_route.sorted_by(move => move.day))
    last = window.last() else continue
    firsts = window.filter(
      move => not window.any(
        other => other.day < move.day
          and spells[other.leaving].worker == spells[move.leaving].worker
      )
    )
    busiest = firsts.min_by(move => -firsts.count(other => other.day == move.day))
      else panic("a window has moves")
    waiting.push(Waiting { day: busiest.day, from, to, moves: firsts, last: last.day })
  }

  waiting.min_by(group => (group.day, -group.moves.size, group.from[..], group.to[..]))
}

fn model_can_move(before: Spell, after: Spell) -> Bool {
  :hire(day) = after.start else return false
  before.worker == after.worker
    and before.employer != after.employer
    and day > max(before.latest_start(), earliest_day)
    and match before.end {
      :open => true
      :inferred_from_restart(last) => day <= last + 1
      :stop(stop) => after.leaves() >= stop and model_is_near(stop, day)
      else => false
    }
}

fn model_transfer(edit spells: List<Spell>, moves: [Move]) {
  for Move { day, leaving, joining } in moves {
    spells[leaving].end = :transfer(day - 1, spells[leaving].reported_stop())
    spells[joining].start = :transfer(day, leaving)
  }
}

// Returns the group's from_jobs, to_jobs and to_jobs_before. `registered` has the rows' transfers.
fn model_jobs(group: Waiting, spells: [Spell], registered: [Move]) -> (Int, Int, Int) {
  left_out = registered
    .filter(
      move => is_on(spells, move, group.from, group.to)
        and (move.day - group.day).abs() < tight.window
    )
    .flat_map(move => [move.leaving, move.joining])
  (first, last) = (group.moves[0].day, group.moves[group.moves.size - 1].day)
  var to_jobs = 0, to_jobs_before = 0
  for at, spell in spells {
    if spell.employer != group.to or left_out.has(at) { continue }
    if spell.enters() <= last + tight.max_gap and (spell.last_day() else first) >= first {
      to_jobs += 1
    }

    if spell.covers(first - 1) { to_jobs_before += 1 }
  }

  moves = group.moves.map(move => (move.leaving, move.joining))
  (model_from_jobs(group.from, group.to, spells, moves, left_out), to_jobs, to_jobs_before)
}

fn is_on(spells: [Spell], move: Move, from: Str, to: Str) -> Bool {
  spells[move.leaving].employer == from and spells[move.joining].employer == to
}

// Judges the groups one at a time, and expects the program to have found the same ones, with the
// jobs that the earlier ones left. The verdicts and what the rows did are taken from the program.
fn expect_judged_in_order(economy: Economy) {
  Repaired { findings, matches, .. } = repair(economy.notices, tight, register_of(economy.rows))
  var spells = pairing.pair(economy.notices, tight.max_gap).spells
  var moves = List<Move>(), groups = 0
  for joining, spell in spells {
    :hire(day) = spell.start else continue
    for leaving in 0..joining {
      if model_can_move(spells[leaving], spell) { moves.push(Move { day, leaving, joining }) }
    }
  }

  registered = findings
    .filter(finding => finding.decided_by is :register)
    .flat_map(finding => finding.group.moves.values())
  model_transfer(edit spells, registered)
  moves.retain(move => model_can_move(spells[move.leaving], spells[move.joining]))
  for Match { row, outcome, .. } in matches {
    if outcome is :too_few { continue }
    moves.retain(move => not (is_on(spells, move, row.from, row.to) and row.period.has(move.day)))
  }

  while model_next_group(spells, moves) is some(group) {
    if group.moves.size >= tight.min_group {
      groups += 1
      found = findings.filter(
        finding => (finding.day, finding.group.from, finding.group.to)
          == (group.day, group.from, group.to)
      )
      expect found.map(finding => Set.of(finding.group.moves.values())) == [Set.of(group.moves)]
      evidence = found[0].evidence
      expect (evidence.from_jobs, evidence.to_jobs, evidence.to_jobs_before)
        == model_jobs(group, spells, registered)
      if found[0].verdict.is_reorganization { model_transfer(edit spells, group.moves) }
    }

    moves.retain(move => {
      is_judged = is_on(spells, move, group.from, group.to) and move.day <= group.last
      not is_judged and model_can_move(spells[move.leaving], spells[move.joining])
    })
  }

  expect findings.count(finding => finding.decided_by is :notices) == groups
}

test "groups are found, dated and judged in the order that a slow model says" (crews: [Crew; 5]) {
  expect_judged_in_order(economy_of(crews))
}

// The flow has each day's movers, and may swell or ebb for longer than a window.
test "a long flow is cut into the groups that a slow model says" (flow: [Stagger; 24]) {
  var economy = Economy.new(), moved = 0
  for day, workers in flow {
    economy.move(moved, moved + workers, "a", "b", 100 + day)
    moved += workers
  }

  expect_judged_in_order(economy)
}

// A row from a to each other firm covers up to three days of the crews' moves.
test "the groups beside the register's rows have the jobs that a slow model says" (
  crews: [Crew; 8],
  rows: [(register.Kind, Wait, Brief); 3],
) {
  var economy = economy_of(crews)
  for at, (kind, first, more_days) in rows {
    economy.register("a", Stopover.all[at + 1].name, kind, 100 + first, 100 + first + more_days)
  }

  expect_judged_in_order(economy)
}

type Month = Int where 0 <= it <= 31

// All of A moves to B within a window, a batch at a time, and the row's period has some of the
// days.
test "a true row makes no hires, unless fewer than min_group workers start outside its period" (
  batches: [(Headcount, Month); 4],
  ends: (Month, Month),
  files_stops: Bool,
) {
  (first, last) = (min(ends.0, ends.1), max(ends.0, ends.1))
  var economy = Economy.new(), staff = 0, outside = 0
  for (workers, day) in batches {
    economy.start(staff, staff + workers, "A", 0)
    economy.start(staff, staff + workers, "B", 500 + day)
    if files_stops { economy.stop(staff, staff + workers, "A", 499 + day) }
    staff += workers
    if day < first or day > last { outside += workers }
  }

  economy.register("A", "B", :renaming, 500 + first, 500 + last)
  is_linked = staff - outside > 5
  left = if is_linked { outside } else { staff }
  unlinked = if left < 10 { left } else { 0 }
  (hires, departures) = economy.flows()
  expect hires == unlinked

  // With no stop notice, an unlinked worker's old job ends only if A is closed.
  if files_stops or unlinked == 0 { expect departures == unlinked }
}

type Leeway = Int where 0 <= it <= 15

// Twelve workers' contracts stop on day 500, and their next ones begin before or after that.
// Returns their hires and departures around then.
fn flows_at_handover(next_employer: Str, start: Day, max_gap: Days, has_row: Bool) -> (Int, Int) {
  var economy = Economy.new()
  economy.start(0, 12, "A", 0)
  economy.stop(0, 12, "A", 500)
  economy.start(0, 12, next_employer, start)
  economy.stop(0, 12, next_employer, 1000)
  if has_row { economy.register("A", "B", :renaming, start, start) }
  history = repair(economy.notices, Criteria { max_gap }, register_of(economy.rows)).history
  total = counts.count(history, [Period { first: 400, last: 600 }])[0]
  (total.hires, total.departures)
}

test "dates that make one job at one employer make one across a renaming, and no others do" (
  max_gap: Leeway,
  has_row: Bool,
) {
  for start in 480..=520 {
    is_one_job = flows_at_handover("A", start, max_gap, has_row) == (0, 0)
    expect flows_at_handover("B", start, max_gap, has_row)
      == if is_one_job { (0, 0) } else { (12, 12) }
  }
}

// Half of a staff moves to a new number on each of two days.
fn is_one_group(first: Day, second: Day, criteria: Criteria) -> Bool {
  var economy = Economy.new()
  economy.move(0, 6, "A", "B", first)
  economy.move(6, 12, "A", "B", second)
  repair(economy.notices, criteria).findings.map(found => found.evidence.workers) == [12]
}

type Ordinal = Int where 1 <= it <= 28

test "starts on the same date of one month and the next are one group by default" (date: Ordinal) {
  dates = YearMonth { year: 2023, month: 1 }.through(YearMonth { year: 2025, month: 1 })
    .map(month => Day(month.first_day().day_number() + date - 1))
  for at in 1..dates.size { expect is_one_group(dates[at - 1], dates[at], Criteria {}) }
}

test "a window is a stretch of that many days, with both ends counted" (window: Length) {
  expect is_one_group(1, window, Criteria { window })
  expect not is_one_group(1, window + 1, Criteria { window })
}
