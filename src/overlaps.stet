// Finds where one worker's contracts at one employer may overlap. Only later notices can show that.
import ./calendar { Day, Days }
import ./notices { Notice }

// `days` has each day's notices, in order. Returns for each day how many of its starts could begin
// an overlap, if the job were open. Each of those has a stop of its own within `max_gap` days, and
// so does every later start, until a day with no start, whose stop is left over.
//
// This works backward, since looking ahead from each start could take quadratic time.
pub fn possible_overlaps(days: [[Notice]], max_gap: Days) -> List<Size> {
  proved require every notices in days { notices.size > 0 }
  claim result.size == days.size

  var overlaps = List<Size>.filled(days.size, 0)
  var has_leftover = false, spare_stops = Deque<Day>()  // These are before it, the latest first.
  for at, notices in reverse days {
    day = notices[0].day
    starts = notices.count(notice => notice.kind is :start)
    if not has_leftover {
      has_leftover = starts == 0
      continue
    }

    for _ in starts..notices.size { spare_stops.push_back(day) }

    // A start takes the latest stop that it can, since earlier starts can't reach as far.
    while overlaps[at] < starts and spare_stops.pop_front() is some(stop) {
      if stop - day <= max_gap { overlaps[at] += 1 }
    }

    // If a start found no stop, none is spare, and the search begins again.
    has_leftover = overlaps[at] == starts
  }

  overlaps
}
