// People who already work for a group's new employer can't be seen to move there. Their jobs at the
// old one just stop.
import ./calendar { Days }
import ./history { Group }
import ./spells { Spell }

// By old employer and then new one, the stops at the old one of those who ever work for both, in
// order of day. An employer may lose many groups, and this spares each a pass over all its stops.
// A transfer can stretch a spell by up to `max_stretch` days past its stop notice.
pub type SharedStaff { stops: Map<Text, Map<Text, List<Stop>>>, max_stretch: Days }

// The day of a stop notice, and the position of its spell.
type Stop { day: Int, at: Size }

// `spells` is in order of worker, and each of `routes` is an old employer and a new one.
pub fn SharedStaff.new(spells: [Spell], routes: [(Text, Text)], max_stretch: Days) -> SharedStaff {
  var stops = Map<Text, Map<Text, List<Stop>>>()
  for (from, to) in routes { stops.get_or_insert(from, Map())[to] = [] }

  var offset = 0
  for career in spells.chunks_by(spell => spell.worker[..]) {
    var employers = career.map(spell => spell.employer[..])
    employers.sort()
    employers.dedup()
    for at, spell in career {
      day = spell.reported_stop() else continue
      edit by_target = stops.get(spell.employer) else continue
      for to in employers {
        if edit by_target.get(to) is some(found) { found.push(Stop { day, at: offset + at }) }
      }
    }

    offset += career.size
  }

  for _, edit by_target in stops {
    for _, edit found in by_target { found.sort_by_int(stop => stop.day) }
  }

  SharedStaff { stops, max_stretch }
}

// `last` is the day of the group's last move. Of the old employer's spells from `first` to then,
// counts those outside the group that have a stop notice at most `max_gap` days after `last`, and
// whose worker is at the new employer on `last`. It skips the positions in `left_out`.
pub fn SharedStaff.jobs_ending(
  self,
  spells: [Spell],
  group: Group,
  left_out: [Size],
  first: Int,
  last: Int,
  max_gap: Days,
) -> Size {
  stops = @stops[group.from][group.to]
  from = stops.partition_point(stop => stop.day < first - @max_stretch)
  until = stops.partition_point(stop => stop.day <= last + max_gap)
  skipped = Set.of(left_out)
  stops[from..until].count(stop => {
    spell = spells[stop.at]
    spell.has_day_in(first, last)
      and group.moves.get(spell.worker)?.leaving != stop.at
      and not skipped.has(stop.at)
      and is_also_at(spells, stop.at, group.to, last)
  })
}

// Whether the worker of the spell at this position has a job at `employer` on `day`.
fn is_also_at(spells: [Spell], at: Size, employer: Str, day: Int) -> Bool {
  worker = spells[at].worker
  for spell in spells[spells.partition_point(spell => spell.worker < worker)..] {
    if spell.worker != worker { break }
    if spell.employer == employer and spell.has_day_in(day, day) { return true }
  }

  false
}
