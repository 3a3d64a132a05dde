// The signs that a group's new jobs are only second jobs.
import ./economy { Economy, two_firms }
import ./generated { tight }
import ./spells { End }

test "staff who take second jobs together link nothing, while their employer goes on hiring" {
  var economy = two_firms()
  economy.start(0, 90, "camp", 500)
  economy.stop(0, 90, "camp", 530)
  economy.start(200, 201, "A", 600)
  expect economy.findings() == ["A>camp unconfirmed 90"]
  expect economy.flows() == (91, 90)
}

test "staff who take second jobs together link nothing, while their employer goes on filing stops" {
  var economy = two_firms()
  economy.start(0, 90, "camp", 500)
  economy.stop(0, 90, "camp", 530)
  economy.stop(95, 100, "A", 700)
  expect economy.findings() == ["A>camp unconfirmed 90"]
  expect economy.ends_at("A")[..90] == List.filled(90, End.open)
}

test "a colleague's renewal shows that jobs with no stop notice may be going on" {
  var economy = Economy.new()
  economy.start(0, 12, "A", 0)
  economy.start(0, 10, "B", 152)
  economy.renew(11, 12, "A", 366)
  expect economy.findings() == ["A>B unconfirmed 10"]
  expect economy.ends_at("A") == List.filled(12, End.open)
}

test "a later stop notice counts, even if a transfer has ended its job sooner" {
  (day, kind) = each((514, "spin_off"), (515, "unconfirmed"))
  var economy = two_firms()
  economy.start(0, 30, "C", 500)
  economy.start(30, 59, "D", 499)
  economy.stop(30, 59, "A", 498)
  economy.start(59, 60, "D", 505)
  economy.stop(59, 60, "A", day)
  expect economy.findings() == ["A>D spin_off 30", "A>C {kind} 30"]
}

test "a group with no stop notices is unconfirmed if most of it has just left other jobs" {
  (leavers, kind) = each((6, "renaming"), (7, "unconfirmed"))
  var economy = Economy.new()
  economy.start(0, 12, "A", 0)
  economy.stop(0, leavers, "B", 499)
  economy.stop(leavers, 12, "B", 484)  // This is too long before the move.
  economy.start(0, 12, "C", 500)
  expect economy.findings() == ["A>C {kind} 12"]
}

test "a worker's stop notice from the old employer counts, whatever other job ends with it" {
  var economy = Economy.new()
  economy.start(0, 12, "A", 0)
  economy.stop(0, 9, "A", 499)
  economy.stop(0, 9, "B", 499)
  economy.start(0, 12, "C", 500)
  expect economy.findings() == ["A>C renaming 12"]
}

test "enough stop notices confirm a spin-off for the workers who have none" {
  var economy = two_firms()
  economy.start(0, 30, "C", 500)
  economy.start(200, 201, "A", 600)
  economy.stop(0, 9, "A", 499)
  expect economy.findings() == ["A>C unconfirmed 30"]

  economy.stop(9, 10, "A", 499)
  expect economy.findings() == ["A>C spin_off 30"]
  expect economy.flows() == (1, 0)
}

test "enough stop notices confirm a renaming, however soon the new jobs end" {
  (stops, kind) = each((9, "unconfirmed"), (10, "renaming"))
  var economy = Economy.new()
  economy.start(0, 12, "A", 0)
  economy.stop(0, stops, "A", 499)
  economy.start(0, 12, "B", 500)
  economy.stop(0, 12, "B", 514)
  expect economy.findings() == ["A>B {kind} 12"]
}

test "a brief job that has been transferred on already is no second job" {
  var economy = Economy.new()
  economy.start(0, 12, "A", 0)
  economy.start(0, 4, "Z", 500)
  economy.start(4, 7, "Z", 501)
  economy.start(7, 12, "Z", 504)
  economy.move(0, 7, "Z", "C", 503)
  economy.move(7, 12, "Z", "C", 507)
  expect economy.findings() == ["A>C unconfirmed 12", "Z>C renaming 12", "A>Z renaming 12"]
  expect economy.flows() == (0, 0)
}

type Brief = Int where 0 <= it <= 3
type Pause = Int where 0 <= it <= 4
type Sequel = nothing | new_job(days_later: Pause) | same_job_again

// The staff of a silent firm all start at b, with no stop notices. Each stops there within days.
test "a silent firm's jobs go on, if most of the new ones end at once and lead nowhere" (
  stays: [(Brief, Sequel); 6],
) {
  var economy = Economy.new(tight), second_jobs = 0
  economy.start(0, 6, "a", 0)
  economy.start(0, 6, "b", 100)
  for worker, (length, sequel) in stays {
    last = 100 + length
    economy.stop(worker, worker + 1, "b", last)
    match sequel {
      :nothing => {}
      :new_job(days_later) => economy.start(worker, worker + 1, "c{worker}", last + 1 + days_later)
      // These are far apart, so that they don't make a second group.
      :same_job_again => economy.start(worker, worker + 1, "b", 110 + 10 * worker)
    }

    moves_on = sequel is :new_job(days_later) and days_later <= tight.max_gap
    if length <= tight.max_gap and not moves_on { second_jobs += 1 }
  }

  for spell in economy.repaired().history.spells {
    if spell.employer == "a" {
      expect spell.end == if second_jobs > 3 { End.open } else { End.transfer(99, none) }
    }
  }
}
