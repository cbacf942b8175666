import ./rondavia { all_ways }
import ./samples { Hire, held, tidy_plan }
import ./slots { fillings }

test "a detour brings something else in place of the paper that it avoids" (hire: Hire) {
  plan = tidy_plan(hire.situation()) else return
  for detour in find_detours(plan, all_ways) {
    expect not detour.errand.brings.has(detour.circle[1])
    expect not detour.instead.is_empty()
      and detour.instead.all(paper => detour.errand.brings.has(paper))
  }
}

// Worked out by hand from the rule book: each errand that can break a circle, the paper that it
// does without, and the proofs that get her round it.
const ways_out: List<(Text, Paper, List<Text>)> = [
  ("passport", :birth_certificate, ["Citizenship"]),
  ("visa-extension", :residence_card, ["Lawful entry", "Employment"]),
  ("bank-account", :lease, ["Address"]),
  ("postal-account", :lease, ["Tax", "Sponsor"]),
  ("guaranteed-lease", :payslip, ["Sponsor"]),
]

fn shown_as(errand: Errand, labels: [Text]) -> List<Paper> {
  labels.map(label => {
    errand.brings[
      errand.way.slots.find_where(slot => slot.label == label) else panic("no such proof")
    ]
  })
}

test "whatever else an errand brings, just the proofs that get her out are named" {
  (id, avoided, labels) = each(ways_out)
  way = all_ways.first_where(way => way.id == id) else panic("it's in the rule book")
  brings = each(fillings(way.slots, Paper.all.filter(paper => paper != avoided)))
  errand = Errand { way, day: 0, brings }
  expect stand_ins(all_ways, errand, avoided) == shown_as(errand, labels)
}

test "every circle that a plan breaks is broken in one of those ways" (hire: Hire, has_card: Bool) {
  var situation = hire.situation()
  if has_card { situation.held.push(held(:residence_card)) }
  plan = tidy_plan(situation) else return
  for detour in find_detours(plan, all_ways) {
    (_, avoided, labels) = ways_out.first_where(it => it.0 == detour.errand.way.id)
      else panic("{detour.errand.way.id} breaks a circle too")
    expect detour.circle[1] == avoided and detour.instead == shown_as(detour.errand, labels)
  }
}
