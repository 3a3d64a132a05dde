// Helps tests to make up an economy's notices, and to sum up what the program finds in them.
import ./calendar { Day, Period, latest_day }
import ./counts
import ./criteria { Criteria }
import ./notices { Kind, Notice }
import ./repair { Repaired }

pub type Economy { pub notices: List<Notice> }

pub fn Economy.new() -> Economy { Economy { notices: [] } }

// Files the same notice for each worker whose number is in `from..until`.
pub fn Economy.file(edit self, kind: Kind, from: Int, until: Int, employer: Str, day: Day) {
  for number in from..until {
    @notices.push(Notice { id: "n{@notices.size}", kind, worker: "w{number}", employer, day })
  }
}

pub fn Economy.start(edit self, from: Int, until: Int, employer: Str, day: Day) {
  @file(:start, from, until, employer, day)
}

pub fn Economy.stop(edit self, from: Int, until: Int, employer: Str, day: Day) {
  @file(:stop, from, until, employer, day)
}

pub fn Economy.move(edit self, from: Int, until: Int, source: Str, target: Str, day: Day) {
  @stop(from, until, source, day - 1)
  @start(from, until, target, day)
}

pub fn Economy.repaired(self) -> Repaired { repair.repair(@notices, Criteria {}) }

// Describes each large group, as in "A>B merger 12".
pub fn Economy.findings(self) -> List<Text> {
  @repaired().findings
    .map(found => "{found.from}>{found.to} {found.verdict.name} {found.evidence.workers}")
}

// Returns the hires and the departures after day 0, when the tests set up their employers.
pub fn Economy.flows(self) -> (Int, Int) {
  total = counts.count(@repaired().history, [Period { first: 1, last: latest_day }])[0]
  (total.hires, total.departures)
}
