// Pairs start and stop notices into spells.
import ./calendar { Day, Days }
import ./notices { Kind, Notice }
import ./overlaps { possible_overlaps }
import ./runs { runs_are_sorted, runs_have_every_item }
import ./spells { Spell, all_apart, is_by_first_day, is_by_worker }

pub type Flaw = repeated_start | repeated_stop

pub data Ignored { notice: Notice, flaw: Flaw }

// `spells` is in order of worker, then first day, then employer.
pub data Paired { spells: List<Spell> = [], ignored: List<Ignored> = [] }

fn Paired.append(edit self, take other: Paired) {
  claim @spells == old @spells + (old other).spells
  claim every notice: Notice {
    if (old self).accounts_for(notice) or (old other).accounts_for(notice) { @accounts_for(notice) }
  }

  @spells.append(take other.spells)
  @ignored.append(take other.ignored)
}

// The notice is the spell's stop, or is between its first and latest starts. Repairs keep those.
pub spec fn is_kept_by(notice: Notice, spell: Spell) -> Bool {
  notice.worker == spell.worker
    and notice.employer == spell.employer
    and (spell.enters() <= notice.day <= spell.latest_start()
      or notice.kind is :stop and spell.reported_stop() == notice.day)
}

pub spec fn Paired.accounts_for(self, notice: Notice) -> Bool {
  (any spell in @spells { is_kept_by(notice, spell) })
    or any ignored in @ignored { ignored.notice == notice }
}

spec fn has_notice(notices: [Notice], kind: Kind, spell: Spell, day: Day) -> Bool {
  any notice in notices {
    notice.kind == kind
      and notice.worker == spell.worker
      and notice.employer == spell.employer
      and notice.day == day
  }
}

// A start notice gives the spell's first day, and a stop notice its ending, unless that's inferred.
// No spell is at an employer that the notices don't name.
pub spec fn is_backed_by(spell: Spell, notices: [Notice]) -> Bool {
  (spell.first_day() is not some(first) or has_notice(notices, :start, spell, first))
    and (spell.reported_stop() is not some(last) or has_notice(notices, :stop, spell, last))
    and any notice in notices { notice.employer == spell.employer }
}

// A break or an overlap of up to `max_gap` days at one employer doesn't end a spell.
pub fn pair(take notices: List<Notice>, max_gap: Days) -> Paired {
  claim all_apart(result.spells, max_gap) and is_by_worker(result.spells)
  claim is_by_first_day(result.spells)
  claim every spell in result.spells { spell.includes_its_starts() }
  claim every spell in result.spells { is_backed_by(spell, old notices) }
  claim every notice in old notices { result.accounts_for(notice) }

  notices.sort_by(notice => (notice.worker[..], notice.employer[..], notice.day, notice.id[..]))

  var paired = Paired {}
  runs = notices.chunks_by(worker_of)
  proof runs_are_sorted(notices, worker_of, precedes)
  proof runs_have_every_item(notices, worker_of)
  for at, of_worker in runs {
    invariant every spell in paired.spells {
      spell.includes_its_starts() and is_backed_by(spell, notices)
    }

    invariant every done in 0..at {
      every notice in runs[done] { paired.accounts_for(notice) }
    }

    invariant all_apart(paired.spells, max_gap) and is_by_worker(paired.spells)
    invariant is_by_first_day(paired.spells)
    invariant every spell in paired.spells { at > 0 and spell.worker <= runs[at - 1][0].worker }

    prove if at > 0 { runs[at - 1][0].worker < of_worker[0].worker }
    prove every spell in paired.spells { spell.worker < of_worker[0].worker }
    paired.append(pair_worker(of_worker[0].worker, of_worker, max_gap))
  }

  paired
}

// These keys have names so that the lemmas can be given the same ones as the code.
fn worker_of(notice: Notice) -> Str { notice.worker }

fn employer_of(notice: Notice) -> Str { notice.employer }

fn day_of(notice: Notice) -> Day { notice.day }

spec fn precedes(a: Notice, b: Notice) -> Bool {
  if a.worker != b.worker { return a.worker < b.worker }
  if a.employer != b.employer { return a.employer < b.employer }
  a.day < b.day
}

fn pair_worker(worker: Str, notices: [Notice], max_gap: Days) -> Paired {
  proved require notices.sorted(precedes) and every notice in notices { notice.worker == worker }
  claim all_apart(result.spells, max_gap) and is_by_first_day(result.spells)
  claim every spell in result.spells { spell.worker == worker and spell.includes_its_starts() }
  claim every spell in result.spells { is_backed_by(spell, notices) }
  claim every notice in notices { result.accounts_for(notice) }

  var paired = Paired {}
  runs = notices.chunks_by(employer_of)
  proof runs_are_sorted(notices, employer_of, precedes)
  proof runs_have_every_item(notices, employer_of)
  for at, at_employer in runs {
    invariant every spell in paired.spells {
      spell.includes_its_starts() and is_backed_by(spell, notices)
    }

    invariant every done in 0..at {
      every notice in runs[done] { paired.accounts_for(notice) }
    }

    invariant all_apart(paired.spells, max_gap)
    invariant every spell in paired.spells {
      spell.worker == worker and at > 0 and spell.employer <= runs[at - 1][0].employer
    }

    prove if at > 0 { runs[at - 1][0].employer < at_employer[0].employer }
    prove every spell in paired.spells { spell.employer < at_employer[0].employer }
    paired.append(pair_job(worker, at_employer[0].employer, at_employer, max_gap))
  }

  prove every notice in notices { paired.accounts_for(notice) }
  paired.spells.sort_by(spell => spell.enters())
  paired
}

fn pair_job(worker: Str, employer: Str, notices: [Notice], max_gap: Days) -> Paired {
  proved require notices.sorted(precedes)
  proved require every notice in notices { notice.worker == worker and notice.employer == employer }
  claim all_apart(result.spells, max_gap)
  claim every spell in result.spells {
    spell.worker == worker and spell.employer == employer and spell.includes_its_starts()
  }

  claim every spell in result.spells { is_backed_by(spell, notices) }
  claim every notice in notices { result.accounts_for(notice) }

  var pairer = Pairer { worker, employer, max_gap, notices: proof_only(notices) }
  runs = notices.chunks_by(day_of)
  overlaps = possible_overlaps(runs, max_gap)
  proof runs_are_sorted(notices, day_of, precedes)
  proof runs_have_every_item(notices, day_of)
  for at, on_day in runs {
    invariant pairer.worker == worker
      and pairer.employer == employer
      and pairer.max_gap == max_gap
      and pairer.notices == notices
    invariant if at == 0 {
      pairer.paired.spells.is_empty()
    } else {
      pairer.is_no_later_than(runs[at - 1][0].day)
    }

    invariant every done in 0..at {
      every notice in runs[done] { pairer.paired.accounts_for(notice) }
    }

    if pairer.has_overlap(on_day, overlaps[at]) {
      pairer.add_overlap(on_day)
      continue
    }

    // A start and a stop on the same day renew a job that's open, and otherwise are a one-day job.
    (first, second) = if pairer.is_open() {
      (Kind.stop, Kind.start)
    } else {
      (Kind.start, Kind.stop)
    }

    pairer.add_each(on_day, first)
    pairer.add_each(on_day, second)
  }

  pairer.paired
}

// Follows one worker at one employer. A notice may yet change the last of the spells.
type Pairer {
  worker: Str,
  employer: Str,
  max_gap: Days,
  notices: ProofOnly<List<Notice>>,
  paired: Paired = Paired {},
  extra_contracts: Size = 0,  // How many are under way in the open job, besides one.
}
  claim every spell in @paired.spells { is_backed_by(spell, @notices) }
  claim every spell in @paired.spells { spell.worker == @worker and spell.employer == @employer }
  claim every spell in @paired.spells { spell.includes_its_starts() }
  claim every method {
    @worker == old @worker
      and @employer == old @employer
      and @max_gap == old @max_gap
      and @notices == old @notices
  }
  claim every method {
    every notice: Notice {
      if (old @paired).accounts_for(notice) { @paired.accounts_for(notice) }
    }
  }
  claim if @paired.spells.last() is some(spell) { spell.end is :open | :stop(_) }
  claim every j in 0..@paired.spells.size {
    every i in 0..j { @paired.spells[i].is_clear_of(@paired.spells[j], @max_gap) }
  }

fn Pairer.is_open(self) -> Bool { @paired.spells.last() is some(spell) and spell.end is :open }

spec fn Pairer.is_no_later_than(self, day: Int) -> Bool {
  if @paired.spells.last() is some(spell) {
    (spell.last_day() else spell.latest_start()) <= day
  } else {
    true
  }
}

spec fn Pairer.can_take(self, notice: Notice) -> Bool {
  @notices.has(notice)
    and notice.worker == @worker
    and notice.employer == @employer
    and @is_no_later_than(notice.day)
}

// Whether one day's notices begin an overlap or are in one, if up to `possible` starts could begin
// one.
fn Pairer.has_overlap(self, notices: [Notice], possible: Size) -> Bool {
  starts = notices.count(notice => notice.kind is :start)
  if @is_open() {
    @extra_contracts > 0 or 0 < starts <= possible
  } else {
    0 < starts - 1 <= possible  // One of the starts opens the job.
  }
}

// Adds one day's notices, in an overlap. Each such day renews the job, so its last day is kept.
fn Pairer.add_overlap(edit self, notices: [Notice]) {
  proved require notices.size > 0
    and every notice in notices { @can_take(notice) and notice.day == notices[0].day }
  proved require @is_open() or any notice in notices { notice.kind is :start }
  claim @is_no_later_than(notices[0].day)
  claim every notice in notices { @paired.accounts_for(notice) }

  @extra_contracts += notices.count(notice => notice.kind is :start)
  if not @is_open() {
    @add(notices.first_where(notice => notice.kind is :start) else panic("a start opens the job"))
    @extra_contracts -= 1
  }

  @paired.spells[@paired.spells.size - 1].renewed = notices[0].day
  for notice in notices {
    if notice.kind is :start { continue }
    if @extra_contracts > 0 {
      @extra_contracts -= 1
    } else {
      @paired.ignored.push(Ignored { notice, flaw: :repeated_stop })
    }
  }
}

// Adds those of one day's notices that are of this kind.
fn Pairer.add_each(edit self, notices: [Notice], kind: Kind) {
  proved require notices.size > 0
    and every notice in notices { @can_take(notice) and notice.day == notices[0].day }
  claim @is_no_later_than(notices[0].day)
  claim every notice in notices { notice.kind != kind or @paired.accounts_for(notice) }

  for notice in notices {
    if notice.kind == kind { @add(notice) }
  }
}

fn Pairer.add(edit self, notice: Notice) {
  proved require @can_take(notice)
  claim @is_no_later_than(notice.day)
  claim @paired.accounts_for(notice)

  flaw = if notice.kind is :stop { @stop(notice) } else { @start(notice) }
  if flaw is some(found) { @paired.ignored.push(Ignored { notice, flaw: found }) }
}

fn Pairer.start(edit self, notice: Notice) -> Flaw? {
  proved require @can_take(notice) and notice.kind is :start
  claim @is_no_later_than(notice.day)
  claim result is not none or is_kept_by(notice, @paired.spells[@paired.spells.size - 1])

  day = notice.day
  if edit @paired.spells.last() is some(spell) {
    if spell.end is :open {
      if day - spell.latest_start() <= @max_gap { return :repeated_start }
      spell.end = :inferred_from_restart(day - 1)
    }

    if spell.end is :stop(last_day) and day - last_day - 1 <= @max_gap {
      spell.end = :open
      spell.renewed = day
      return none
    }
  }

  @paired.spells.push(Spell { worker: @worker, employer: @employer, start: :hire(day), end: :open })
  none
}

fn Pairer.stop(edit self, notice: Notice) -> Flaw? {
  proved require @can_take(notice) and notice.kind is :stop
  claim @is_no_later_than(notice.day)
  claim result is not none or is_kept_by(notice, @paired.spells[@paired.spells.size - 1])

  day = notice.day
  if edit @paired.spells.last() is some(spell) {
    if spell.end is not :open { return :repeated_stop }
    spell.end = :stop(day)
  } else {
    @paired.spells.push(Spell {
      worker: @worker,
      employer: @employer,
      start: :unknown,
      end: :stop(day),
    })
  }

  none
}
