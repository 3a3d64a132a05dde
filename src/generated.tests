// Makes small, crowded economies from generated values.
import ./calendar { Period, earliest_day, latest_day }
import ./criteria { Criteria }
import ./economy { Economy }
import ./register

pub type Firm = a | b | c
pub type Worker = Int where 0 <= it <= 11
pub type Offset = Int where 0 <= it <= 60

// Something that happens to all the workers from `first` on, or all those before it. With few
// workers, firms and days, the groups are near a handful in size and get in each other's way.
pub type Event { action: Action, first: Worker, is_before: Bool, offset: Offset }
pub type Action = start(Firm) | stop(Firm) | move(Firm, Firm)

// The days begin here, so that both ends of the calendar get tried.
pub table Era | origin: Int {
  earliest    | earliest_day
  ordinary    | 0
  latest      | latest_day - 60
}

// Each day that an event can have, as a period of its own.
pub fn Era.days(self) -> List<Period> {
  List.filled_by(61, offset => Period { first: @origin + offset, last: @origin + offset })
}

// These thresholds suit so few workers and days.
pub const tight = Criteria {
  min_group: 6,
  window: 5,
  min_share: 60,
  max_gap: 2,
  min_off_season: 5,
  max_off_season: 20,
}

pub fn economy_of(events: [Event], era: Era) -> Economy {
  var economy = Economy.new(tight)
  for Event { action, first, is_before, offset } in events {
    (from, until) = if is_before { (0, Int(first)) } else { (Int(first), 12) }
    day = era.origin + offset
    match action {
      :start(firm) => economy.start(from, until, firm.name, day)
      :stop(firm) => economy.stop(from, until, firm.name, day)
      :move(source, target) => {
        economy.stop(from, until, source.name, max(day - 1, era.origin))
        economy.start(from, until, target.name, day)
      }
    }
  }

  economy
}

// A row of the register, and one more move by its route that gives it something to cover.
pub type Deal {
  from: Firm,
  to: Firm,
  kind: register.Kind,
  movers: Worker,
  stop: Offset,
  start: Offset,
  ends: (Offset, Offset),
}

// The rows that a register would be refused for are left out, but their moves still happen.
pub fn with_deals(events: [Event], deals: [Deal], era: Era) -> Economy {
  var economy = economy_of(events, era)
  for Deal { from, to, kind, movers, stop, start, ends } in deals {
    economy.stop(0, movers, from.name, era.origin + stop)
    economy.start(0, 12, to.name, era.origin + start)
    (first, last) = (era.origin + min(ends.0, ends.1), era.origin + max(ends.0, ends.1))
    clashes = economy.rows.any(
      row => row.from == from.name
        and row.to == to.name
        and row.period.first <= last
        and first <= row.period.last
    )
    if from != to and not clashes { economy.register(from.name, to.name, kind, first, last) }
  }

  economy
}

pub type Headcount = Int where 0 <= it <= 20
