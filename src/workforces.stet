// Counts the jobs at a group's two employers, as the repairs so far have left them.
//
// Jobs are counted over a stretch of days. On any one day, the last few to leave a firm that's
// closing, or the first few to join one that's opening, could pass for its whole workforce.
import ./calendar { Days, Period }
import ./criteria { Criteria }
import ./history {
  History, can_transfer, has_no_closures, is_linked, keeps_notices, keeps_transfers, transfer_count,
}
import ./moves { Group, Move }
import ./payroll { Payroll }
import ./shared_staff { SharedStaff }
import ./spells { Spell }

pub type Workforces {
  pub readonly payrolls: Map<Text, Payroll>,  // By employer, for those that a group could have.
  shared_staff: SharedStaff,
  max_gap: Days,
}

pub spec fn Workforces.have_every_notice(self, spells: [Spell]) -> Bool {
  every spell in spells {
    @payrolls.get(spell.employer) is not some(payroll)
      or spell.latest_notice() <= payroll.latest_notice
  }
}

// Each of `routes` is an old employer and a new one, and every group has to be on one of them.
pub fn Workforces.new(
  spells: [Spell],
  routes: [(Text, Text)],
  max_stretch: Days,
  criteria: Criteria,
) -> Workforces {
  claim result.have_every_notice(spells)

  shared_staff = SharedStaff.new(spells, routes, max_stretch, criteria)
  employers = routes.flat_map(((from, to)) => [copy from, copy to])
  var payrolls = Map.of(employers, employer => (copy employer, Payroll.new()))
  for spell in spells {
    if edit payrolls.get(spell.employer) is some(payroll) { payroll.add(spell) }
  }

  Workforces { payrolls, shared_staff, max_gap: criteria.max_gap }
}

// Links the group in `history`. The old employer's payroll follows its spells' new endings.
pub fn Workforces.link(edit self, edit history: History, group: Group) {
  proved require group.moves.size > 5
  proved require every worker, move in group.moves {
    can_transfer(history.spells, worker, group.from, group.to, move, history.max_gap)
  }

  claim is_linked(history.spells, group) and keeps_transfers(old history.spells, history.spells)
  claim transfer_count(history.spells) == transfer_count(old history.spells) + group.moves.size
  claim keeps_notices(old history.spells, history.spells)
  claim if has_no_closures(old history.spells) { has_no_closures(history.spells) }
  claim every employer, payroll in @payrolls {
    (old @payrolls).get(employer) is some(before) and before.latest_notice <= payroll.latest_notice
  }

  edit source = @payrolls[group.from]
  for _, move in group.moves { source.remove(history.spells[move.leaving]) }
  history.link(group)
  for _, move in group.moves { source.add(history.spells[move.leaving]) }
}

// The group's own jobs, plus the old employer's others that are neither shared nor left by a move
// in `registered`. Its own are counted apart, since a row of the register can have workers who
// stopped long before they moved. `starts` is the days of its moves.
pub fn Workforces.from_jobs(
  self,
  spells: [Spell],
  group: Group,
  starts: Period,
  registered: [Move],
) -> Size {
  (first, last) = (starts.first - 1 - @max_gap, starts.last)
  shared_jobs = @shared_staff.jobs_ending(spells, group, first, last, @max_gap)
  own = group.moves.map((_, move) => move.leaving)
  apart = Set.of(own + shared_jobs + registered.map(move => move.leaving))
  group.moves.size + @jobs_during(spells, group.from, first, last, apart)
}

// The new employer's jobs from `first` to `last`, other than those that a move in `registered`
// joined.
pub fn Workforces.to_jobs(
  self,
  spells: [Spell],
  group: Group,
  first: Int,
  last: Int,
  registered: [Move],
) -> Size {
  @jobs_during(spells, group.to, first, last, Set.of(registered.map(move => move.joining)))
}

// The employer's spells that include any day from `first` to `last`, other than those at the
// positions in `apart`.
fn Workforces.jobs_during(
  self,
  spells: [Spell],
  employer: Str,
  first: Int,
  last: Int,
  apart: Set<Size>,
) -> Size {
  @payrolls[employer].jobs_during(first, last)
    - apart.count(at => spells[at].has_day_in(first, last))
}
