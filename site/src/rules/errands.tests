import ./samples { held, monday, way }

const clinic = way(:medical, [[:passport]], wait: 2, lasts: 3)
const desk = way(:file, [[:medical], [:passport, :medical]])
const situation = Situation { ways: [clinic, desk], held: [held(:passport)], start: monday }

fn clinic_then_desk(desk_day: Day) -> List<Errand> {
  [
    Errand { way: clinic, day: monday, brings: [:passport] },
    Errand { way: desk, day: desk_day, brings: [:medical, :passport] },
  ]
}

test "a paper can be shown from the day it arrives to its last valid day" {
  after = each(0..8)
  expect situation.works(clinic_then_desk(monday + after)) == (after is 2 | 3 | 4)
}

test "a held paper counts on its last day, and not the day after" {
  expect Situation { ..situation, held: [held(:passport, until: monday + 2)] }.works(
    clinic_then_desk(monday + 2)
  )
  expect not Situation { ..situation, held: [held(:passport, until: monday + 1)] }.works(
    clinic_then_desk(monday + 2)
  )
}

test "no errand comes before the start, or takes a way that isn't open to her" {
  expect not Situation { ..situation, start: monday + 1 }.works(clinic_then_desk(monday + 2))
  expect not Situation { ..situation, ways: [desk] }.works(clinic_then_desk(monday + 2))
}

test "an office is only visited on the days that it opens" {
  after = each(0..7)
  booth = way(:photos, [], open_on: [:friday])
  errand = Errand { way: booth, day: monday + after, brings: [] }
  expect Situation { ..situation, ways: [booth] }.works([errand]) == (after == 4)
}

test "a paper that's in hand still can't be shown twice" {
  twice = Errand { way: desk, day: monday + 2, brings: [:medical, :medical] }
  expect not situation.works(clinic_then_desk(monday + 2) + [twice])
}
