// Helps tests to make up an economy's notices, and to sum up what the program finds in them.
import ./calendar { Day, Period, date_text, latest_day }
import ./counts
import ./criteria { Criteria }
import ./notices { Kind, Notice }
import ./register { Register, Row }
import ./repair { Repaired }
import ./spells { End }

pub data Economy { criteria: Criteria, notices: List<Notice> = [], rows: List<Row> = [] }

pub fn Economy.new(criteria: Criteria = Criteria {}) -> Economy { Economy { criteria } }

// Files the same notice for each worker whose number is in `from..until`.
pub fn Economy.file(edit self, kind: Kind, from: Int, until: Int, employer: Str, day: Day) {
  for number in from..until {
    worker = "w{number.zero_pad(2)}"
    @notices.push(Notice { id: "n{@notices.size}", kind, worker, employer, day })
  }
}

pub fn Economy.start(edit self, from: Int, until: Int, employer: Str, day: Day) {
  @file(:start, from, until, employer, day)
}

pub fn Economy.stop(edit self, from: Int, until: Int, employer: Str, day: Day) {
  @file(:stop, from, until, employer, day)
}

pub fn Economy.move(edit self, from: Int, until: Int, source: Str, target: Str, day: Day) {
  @stop(from, until, source, day - 1)
  @start(from, until, target, day)
}

// Ends each worker's contract, and begins another on `day`, with no break.
pub fn Economy.renew(edit self, from: Int, until: Int, employer: Str, day: Day) {
  @move(from, until, employer, employer, day)
}

pub fn Economy.register(edit self, from: Str, to: Str, kind: register.Kind, first: Day, last: Day) {
  @rows.push(Row { from, to, kind, period: Period { first, last } })
}

pub fn register_of(rows: [Row]) -> Register {
  var text = "from,to,kind,first,last\n"
  for Row { from, to, kind, period } in rows {
    text.add("{from},{to},{kind.name},{date_text(period.first)},{date_text(period.last)}\n")
  }

  Register.read("register", text) catch e { panic("{e.message()}") }
}

pub fn Economy.repaired(self) -> Repaired { repair.repair(@notices, @criteria, register_of(@rows)) }

// Describes each large group, as in "A>B merger 12".
pub fn Economy.findings(self) -> List<Text> {
  @repaired().findings.map(
    found => "{found.group.from}>{found.group.to} {found.verdict.name} {found.evidence.workers}"
  )
}

// Describes what came of each row of the register, as in "A>B linked 12".
pub fn Economy.matches(self) -> List<Text> {
  @repaired().matches
    .map(found => "{found.row.from}>{found.row.to} {found.outcome.name} {found.workers}")
}

// How each spell at this employer ends, in order of the workers' numbers.
pub fn Economy.ends_at(self, employer: Str) -> List<End> {
  @repaired().history.spells
    .filter(spell => spell.employer == employer)
    .sorted_by(spell => (spell.worker.size, spell.worker[..]))
    .map(spell => spell.end)
}

// Returns the hires and the departures after day 0, when the tests set up their employers.
pub fn Economy.flows(self) -> (Int, Int) {
  total = counts.count(@repaired().history, [Period { first: 1, last: latest_day }])[0]
  (total.hires, total.departures)
}

// Workers 0 to 99 are at A, and 100 to 199 at B.
pub fn two_firms() -> Economy {
  var economy = Economy.new()
  economy.start(0, 100, "A", 0)
  economy.start(100, 200, "B", 0)
  economy
}

// A's workers move to C from day 500 to day 510, and most on day 505.
pub fn staggered_move() -> Economy {
  var economy = two_firms()
  economy.move(0, 20, "A", "C", 500)
  economy.move(20, 80, "A", "C", 505)
  economy.move(80, 100, "A", "C", 510)
  economy
}
