import ./calendar { Day }

type Near = Int where -150 <= it <= 150  // These days are in several blocks, on both sides of 0.
type Length = Int where 0 <= it <= 100

test "a payroll answers as a pass over its spells does" (
  jobs: List<(Near, Length?)>,
  first: Near,
  length: Length,
) {
  spells = jobs.map(((start, days)) => Spell {
    worker: "ann",
    employer: "A",
    start: :hire(start),
    end: if days is some(more) { :stop(Day(start + more)) } else { :open },
  })

  var payroll = Payroll.new()
  for spell in spells { payroll.add(spell) }
  last = first + length
  expect payroll.jobs_during(first, last)
    == spells.count(spell => spell.enters() <= last and spell.leaves() >= first)
  expect payroll.has_end_after(first)
    == spells.any(spell => spell.end is :stop(day) and day > first)
}
