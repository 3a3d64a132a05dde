import ./calendar { Period }
import ./economy { Economy }
import ./evidence { Evidence }
import ./moves { Group }
import ./notices { Kind }
import ./verdicts { Verdict }

fn recalled(economy: Economy) -> List<Text> {
  economy.repaired().history.spells
    .filter(spell => spell.start is :recall(_))
    .map(spell => copy spell.worker)
}

test "a return after 60 to 400 days away is a recall, and still a hire" {
  var economy = Economy.new()
  for worker, days_away in [59, 60, 400, 401] {
    economy.start(worker, worker + 1, "farm", 0)
    economy.stop(worker, worker + 1, "farm", 100)
    economy.start(worker, worker + 1, "farm", 101 + days_away)
  }

  expect recalled(economy) == ["w01", "w02"]
  expect economy.flows() == (4, 4)
}

test "only the same employer recalls, and a job elsewhere in between doesn't matter" {
  var economy = Economy.new()
  economy.stop(0, 2, "farm", 100)
  economy.start(0, 2, "lifts", 200)
  economy.start(1, 2, "farm", 300)
  expect recalled(economy) == ["w01"]
}

test "the off-season is measured from the latest spell" {
  var economy = Economy.new()
  economy.stop(0, 1, "farm", 100)
  economy.start(0, 1, "farm", 130)
  economy.stop(0, 1, "farm", 170)
  economy.start(0, 1, "farm", 200)
  expect recalled(economy) == []
}

test "with no stop notice, a start a year after the last one is a recall" {
  var economy = Economy.new()
  economy.start(0, 2, "farm", 0)
  economy.start(0, 1, "farm", 367)
  economy.start(1, 2, "farm", 2000)
  expect recalled(economy) == ["w00"]
}

test "with no stop notice, a recall needs no day away" {
  var economy = Economy.new()
  economy.start(0, 1, "farm", 0)
  economy.start(0, 1, "farm", 91)
  expect recalled(economy) == ["w00"]
  expect economy.ends_at("farm")[0] == :inferred_from_restart(90)
}

test "with no stop notice, the off-season is measured from the latest renewal" {
  var economy = Economy.new()
  economy.start(0, 2, "farm", 0)
  economy.renew(0, 2, "farm", 300)
  economy.start(0, 1, "farm", 330)
  economy.start(1, 2, "farm", 665)
  expect recalled(economy) == ["w01"]
}

test "a recall follows renamings and mergers in the off-season, but no spin-off" {
  var economy = Economy.new()
  economy.start(0, 50, "farm", 0)
  economy.start(100, 200, "group", 0)
  economy.stop(0, 3, "farm", 100)
  economy.move(3, 13, "farm", "shop", 130)
  economy.move(13, 50, "farm", "estate", 170)
  economy.move(13, 50, "estate", "group", 250)
  economy.start(0, 1, "group", 300)
  economy.start(1, 2, "shop", 300)
  economy.start(2, 3, "group", 200)  // This is before the merger.
  expect economy.findings()
    == ["farm>shop spin_off 10", "farm>estate renaming 37", "estate>group merger 37"]
  expect recalled(economy) == ["w00"]
}

test "numbers that take each other over don't send the search in circles" {
  var economy = Economy.new()
  economy.stop(0, 11, "A", 100)
  economy.start(1, 11, "B", 101)
  economy.move(1, 11, "B", "A", 200)
  economy.start(0, 1, "C", 300)
  expect economy.findings() == ["A>B renaming 10", "B>A renaming 10"]
  expect recalled(economy) == []
}

// The farm's workers move to the estate on days 500 and 510.
fn farm_sold() -> Economy {
  var economy = Economy.new()
  economy.move(10, 30, "farm", "estate", 500)
  economy.move(30, 50, "farm", "estate", 510)
  economy
}

test "a takeover is in the off-season if it's within max_gap days of being so" {
  var economy = farm_sold()
  for worker, (left, returned) in [(524, 700), (525, 700), (300, 486), (300, 485)] {
    economy.stop(worker, worker + 1, "farm", left)
    economy.start(worker, worker + 1, "estate", returned)
  }

  expect recalled(economy) == ["w00", "w02"]
}

test "a job under the old number that hasn't ended yet doesn't hide a recall" {
  var economy = farm_sold()
  economy.stop(0, 1, "estate", 300)
  economy.start(0, 1, "farm", 350)
  economy.start(0, 1, "estate", 490)
  economy.stop(0, 1, "farm", 520)
  expect recalled(economy) == ["w00"]
}

test "someone who was transferred to a spin-off, and comes back, had no off-season" {
  var economy = Economy.new()
  economy.start(0, 50, "farm", 0)
  economy.move(0, 10, "farm", "shop", 100)
  economy.move(0, 1, "shop", "farm", 300)
  expect economy.findings() == ["farm>shop spin_off 10"]
  expect recalled(economy) == []
}

test "a recall follows each buyer of an employer that was taken over in parts" {
  var economy = Economy.new()
  economy.stop(0, 2, "farm", 450)
  economy.move(10, 95, "farm", "estate", 500)
  economy.move(95, 110, "farm", "dairy", 540)
  economy.start(0, 1, "estate", 600)
  economy.start(1, 2, "dairy", 600)
  expect economy.findings() == ["farm>estate renaming 85", "farm>dairy renaming 15"]
  expect recalled(economy) == ["w00", "w01"]
}

test "an employer that takes a number on the day when it's left doesn't follow its old holder" {
  var economy = Economy.new()
  economy.stop(0, 2, "farm", 300)
  economy.move(10, 20, "farm", "estate", 500)
  economy.move(20, 120, "estate", "group", 500)
  economy.start(0, 1, "estate", 600)
  economy.start(1, 2, "group", 600)
  expect economy.findings() == ["estate>group renaming 100", "farm>estate merger 10"]
  expect recalled(economy) == ["w00"]
}

test "a job that was transferred away lasted until then, so an older off-season doesn't count" {
  var economy = Economy.new()
  economy.start(0, 50, "farm", 0)
  economy.stop(0, 1, "dairy", 150)
  economy.move(50, 70, "dairy", "farm", 200)
  economy.move(0, 10, "farm", "shop", 300)
  economy.move(0, 1, "shop", "farm", 400)
  expect economy.findings() == ["dairy>farm merger 20", "farm>shop spin_off 10"]
  expect recalled(economy) == []
}

type Firm = a | b | c | d

// Recalls don't depend on a group's workers or its evidence.
fn finding_on(day: Day, from: Firm, to: Firm, verdict: Verdict, evidence: Evidence) -> Finding {
  group = Group { from: from.name, to: to.name, moves: Map() }
  starts = Period { first: day, last: day }
  Finding { day, starts, group, verdict, evidence, decided_by: :notices }
}

test "a job under the old number hasn't ended yet on its last day" (evidence: Evidence) {
  (last_day, recalls) = each((299, 0), (300, 1))
  spells = [
    Spell { worker: "ann", employer: "b", start: :hire(0), end: :stop(100) },
    Spell { worker: "ann", employer: "a", start: :hire(200), end: :stop(last_day) },
    Spell { worker: "ann", employer: "b", start: :hire(300), end: :open },
  ]
  expect find(spells, [finding_on(300, :a, :b, :merger, evidence)], Criteria {}).size == recalls
}

type Deals = List<(Firm, Firm, Verdict)> where it.size <= 100

test "a return is a recall at just the firms that the old one's business has passed to" (
  deals: Deals,
  evidence: Evidence,
) {
  var findings = List<Finding>(), heirs = Set.of([Firm.a])
  for at, (from, to, verdict) in deals {
    findings.push(finding_on(101 + at, from, to, verdict, evidence))
    if verdict is :renaming | :merger and heirs.has(from) { heirs.add(to) }
  }

  for firm in Firm.all {
    season = Spell { worker: "ann", employer: "a", start: :hire(0), end: :stop(100) }
    next = Spell { worker: "ann", employer: firm.name, start: :hire(300), end: :open }
    expect find([season, next], findings, Criteria {}).has(1) == heirs.has(firm)
  }
}

test "the off-season is measured from the job that ended last, whichever began last" {
  var economy = Economy.new()
  economy.start(0, 20, "farm", 0)
  economy.start(0, 1, "shop", 10)
  economy.stop(0, 1, "shop", 150)
  economy.move(20, 40, "shop", "farm", 200)
  economy.stop(0, 1, "farm", 300)
  economy.start(0, 1, "farm", 330)
  expect recalled(economy) == []
}

test "someone who is back already isn't recalled again under the new number" {
  var economy = farm_sold()
  economy.stop(0, 1, "farm", 200)
  economy.start(0, 1, "farm", 400)
  economy.start(0, 1, "estate", 540)
  economy.stop(0, 1, "farm", 545)
  expect recalled(economy) == ["w00"]
}

type Place = farm | estate
type Month = Int where 10 <= it <= 22

// One more worker has any starts and stops under the two numbers, around the time of the sale.
test "each recall has a departure of its own, and none soon follows a stop at that employer" (
  events: List<(Kind, Place, Month)>,
) {
  var economy = farm_sold()
  for (kind, place, month) in events { economy.file(kind, 0, 1, place.name, month * 30) }
  spells = economy.repaired().history.spells.filter(spell => spell.worker == "w00")
  for spell in spells {
    :recall(day) = spell.start else continue
    expect spells.count(other => other.start is :recall(_) and other.enters() <= day)
      <= spells.count(other => other.is_departure() and other.leaves() < day)
    expect not spells.any(
      other => other.employer == spell.employer
        and other.end is :stop(last)
        and day - 60 <= last < day
    )
  }
}
