// People who already work for a group's new employer can't be seen to move there. Their jobs at the
// old one just stop.
import ./calendar { Days }
import ./criteria { Criteria }
import ./moves { Group }
import ./spells { Spell }

// An employer may lose many groups, and its workers may have long careers. This spares each group a
// pass over all its stops, and over those careers.
pub type SharedStaff {
  // By old employer and then new one, the stops at the old one of those who work for the new one at
  // about that time, in order of day.
  stops: Map<Text, Map<Text, List<Stop>>>,
  // For each spell, its worker's one before at that employer, if that's recent.
  previous: List<Size?>,
  max_stretch: Days,  // A transfer can stretch a spell this far past its stop notice.
  max_span: Int,      // The most that `last - first` can be in `jobs_ending`.
}

// The day of a stop notice, the position of its spell, and that of the worker's last spell at the
// new employer that could matter to it.
type Stop { day: Int, at: Size, other: Size }

// `spells` is in order of worker and then first day, and each of `routes` is an old employer and a
// new one. No row of the register that links them is longer than `max_stretch`.
pub fn SharedStaff.new(
  spells: [Spell],
  routes: [(Text, Text)],
  max_stretch: Days,
  criteria: Criteria,
) -> SharedStaff {
  // A group's last move is at most this long after its first, since they're in one window or in one
  // row's period.
  max_spread = max(criteria.window - 1, max_stretch)

  // Its jobs are counted from `max_gap` days before the eve of its first move until its last.
  max_span = criteria.max_gap + 1 + max_spread
  var staff = SharedStaff {
    stops: Map(),
    previous: List.filled(spells.size, none),
    max_stretch,
    max_span,
  }

  for (from, to) in routes { staff.stops.get_or_insert(from, Map())[to] = [] }

  var offset = 0
  for career in spells.chunks_by(spell => spell.worker[..]) {
    staff.add_career(spells, offset, offset + career.size, criteria.max_gap)
    offset += career.size
  }

  for _, edit by_target in staff.stops {
    for _, edit found in by_target { found.sort_by_int(stop => stop.day) }
  }

  staff
}

// A stop can only matter to a group whose last move is from `max_gap` days before it until
// `max_stretch + max_span` days after it. `max_span` may include `max_stretch` too, because two
// rows can be involved: one stretches the job to the first day that's counted, and the other's
// group has its moves spread over a whole period.
//
// `nearby` has the worker's latest spell at each employer that could include one of those days, if
// a transfer stretched it too.
fn SharedStaff.add_career(edit self, spells: [Spell], from: Size, until: Size, max_gap: Days) {
  var stops = List<(Int, Size)>()
  for at in from..until {
    if spells[at].reported_stop() is some(day) and @stops.has(spells[at].employer) {
      stops.push((day, at))
    }
  }

  stops.sort()
  var nearby = Map<Text, Size>(), ahead = from
  for (day, at) in stops {
    while ahead < until and spells[ahead].enters() <= day + @max_stretch + @max_span {
      @previous[ahead] = nearby.put(spells[ahead].employer, ahead)
      ahead += 1
    }

    nearby.retain((_, other) => spells[other].leaves() + @max_stretch >= day - max_gap)
    edit by_target = @stops[spells[at].employer]
    for to, other in nearby {
      if edit by_target.get(to) is some(found) { found.push(Stop { day, at, other }) }
    }
  }
}

// `last` is the day of the group's last move. Of the old employer's spells from `first` to then,
// returns the positions of those that have a stop notice at most `max_gap` days after `last`, and
// whose worker is at the new employer on `last`. The group's own may be among them.
pub fn SharedStaff.jobs_ending(
  self,
  spells: [Spell],
  group: Group,
  first: Int,
  last: Int,
  max_gap: Days,
) -> List<Size> {
  require last - first <= @max_span

  stops = @stops[group.from][group.to]
  from = stops.partition_point(stop => stop.day < first - @max_stretch)
  until = stops.partition_point(stop => stop.day <= last + max_gap)
  stops[from..until]
    .filter(
      stop => spells[stop.at].has_day_in(first, last) and @is_employed(spells, stop.other, last)
    )
    .map(stop => stop.at)
}

// Whether the spell at `latest`, or an earlier one of its worker's at its employer, includes `day`.
fn SharedStaff.is_employed(self, spells: [Spell], latest: Size, day: Int) -> Bool {
  var at = latest
  while spells[at].enters() > day { at = @previous[at] else return false }
  spells[at].has_day_in(day, day)
}
