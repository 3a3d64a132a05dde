// What was made of each group, and the rules that the findings and the repaired spells obey.
import ./calendar { Day, Days, Period }
import ./criteria { Criteria }
import ./evidence { Evidence }
import ./history { is_linked, transfer_count }
import ./matches { Match, matches_every_row }
import ./moves { Group, are_together }
import ./register { Row, never_clash }
import ./spells { Spell }
import ./verdicts { Verdict }

pub type Authority = notices | register

// A group, and what was made of it. Its workers started during `starts`, and most on `day`.
pub data Finding {
  day: Day,
  starts: Period,
  group: Group,
  verdict: Verdict,
  evidence: Evidence,
  decided_by: Authority,
}

pub fn Finding.new(
  take group: Group,
  verdict: Verdict,
  evidence: Evidence,
  decided_by: Authority,
) -> Finding {
  Finding { day: group.date(), starts: group.starts(), group, verdict, evidence, decided_by }
}

// There's a match for each row of the register.
pub data Recognized { findings: List<Finding>, matches: List<Match> }

// The kinds are written out, so that a slip in Verdict's table can't change the claims too.
spec fn Finding.should_link(self) -> Bool { @verdict is :renaming | :merger | :spin_off }

// A renaming, a merger or a spin-off is more than five different workers, and they were all linked.
pub spec fn links_every_reorganization(spells: [Spell], findings: [Finding]) -> Bool {
  every finding in findings {
    if finding.should_link() {
      is_linked(spells, finding.group) and finding.group.moves.size == finding.evidence.workers > 5
    }
  }
}

// Every transfer is one of those workers', and none is counted in two groups.
pub spec fn links_nothing_else(spells: [Spell], findings: [Finding]) -> Bool {
  transfer_count(spells)
      == findings.sum(finding => if finding.should_link() { finding.evidence.workers } else { 0 })
    and every at, spell in spells {
      (spell.start is not :transfer(_, _) or any finding in findings {
        finding.should_link() and finding.group.joins(spell.worker, at)
      })
        and (spell.end is not :transfer(_, _) or any finding in findings {
          finding.should_link() and finding.group.leaves(spell.worker, at)
        })
    }
}

// Those who link two employers by the notices moved together, and were most of the jobs that were
// counted at one of them. In a renaming or a merger, that's the old one.
pub spec fn links_only_workforces(findings: [Finding], window: Int) -> Bool {
  every finding in findings {
    if finding.should_link() and finding.decided_by is :notices {
      Evidence { workers, from_jobs, to_jobs, .. } = finding.evidence
      are_together(finding.group.moves.values(), window)
        and (2 * workers > from_jobs or finding.verdict is :spin_off and 2 * workers > to_jobs)
    }
  }
}

pub spec fn Finding.links_on_few_stops(self, criteria: Criteria) -> Bool {
  @should_link() and @decided_by is :notices and @evidence.reported_stops < criteria.min_group
}

// The day is more than `max_gap` days after each of the group's moves.
pub spec fn Finding.is_over_by(self, day: Int, max_gap: Days) -> Bool {
  every _, move in @group.moves { day > move.day + max_gap }
}

// If the notices link a group on too few stops, its old employer had nothing more to say after it.
pub spec fn links_no_busy_employer(
  spells: [Spell],
  findings: [Finding],
  criteria: Criteria,
) -> Bool {
  every finding in findings {
    if finding.links_on_few_stops(criteria) {
      every spell in spells {
        spell.employer != finding.group.from
          or not finding.is_over_by(spell.latest_notice(), criteria.max_gap)
      }
    }
  }
}

// A job only ends with its employer's number if a renaming or a merger left it behind. One that was
// transferred in once that had begun wasn't left behind.
pub spec fn closes_only_jobs_left_behind(spells: [Spell], findings: [Finding]) -> Bool {
  every spell in spells {
    spell.end is not :inferred_from_closure(_) or any finding in findings {
      finding.verdict is :renaming | :merger
        and finding.group.from == spell.employer
        and (spell.start is not :transfer(_, _) or spell.enters() < finding.starts.first)
    }
  }
}

// The group is this linked row's: it has the row's employers, kind and workers, in its period.
pub spec fn Finding.comes_from(self, found: Match) -> Bool {
  found.outcome is :linked
    and @decided_by is :register
    and (found.row.kind, @verdict) is (:renaming, :renaming)
      | (:merger, :merger)
      | (:spin_off, :spin_off)
    and @group.from == found.row.from
    and @group.to == found.row.to
    and @evidence.workers == found.workers
    and every _, move in @group.moves { found.row.is_about(@group.from, @group.to, move.day) }
}

spec fn Finding.avoids(self, row: Row) -> Bool {
  every _, move in @group.moves { not row.is_about(@group.from, @group.to, move.day) }
}

// Each linked row has a group, and the register decides no other. A group of the notices' has no
// move on the route and in the period of a row that's linked or kept apart.
pub spec fn follows_register(findings: [Finding], matches: [Match]) -> Bool {
  (every found in matches {
    found.outcome is not :linked or any finding in findings { finding.comes_from(found) }
  })
    and every finding in findings {
      if finding.decided_by is :register {
        any found in matches { finding.comes_from(found) }
      } else {
        every found in matches { found.outcome is :too_few or finding.avoids(found.row) }
      }
    }
}

// Nobody is transferred on an unrelated row's route in its period.
pub spec fn keeps_unrelated_apart(spells: [Spell], rows: [Row]) -> Bool {
  every row in rows {
    every spell in spells {
      if row.kind is :unrelated and spell.start is :transfer(day, previous) {
        previous < spells.size and not row.is_about(spells[previous].employer, spell.employer, day)
      }
    }
  }
}

pub proof fn unrelated_stay_apart(
  spells: [Spell],
  findings: [Finding],
  matches: [Match],
  rows: [Row],
) {
  require never_clash(rows)
    and matches_every_row(matches, rows)
    and follows_register(findings, matches)
  require links_every_reorganization(spells, findings) and links_nothing_else(spells, findings)
  claim keeps_unrelated_apart(spells, rows)
}
