import test_tabs { css }
import ../visitor { answer_all, begin, example, newcomer, rule_out }

with test_tabs

test "the guarantee breaks the circle of the brief at the rental agency" {
  tab = newcomer()
  expect tab.texts(css(".detours .seal")) == ["Lease", "Payslip", "Bank account"]
  expect tab.texts(css(".way-out")) == [
    "Rent a home on a guarantee on Wed, Mar 3. That takes an employer's guarantee in place of a payslip.",
  ]
}

test "without a guarantee, the same circle is broken at the bank" {
  tab = newcomer()
  rule_out(tab, "Ask for an employer's guarantee")
  expect tab.texts(css(".way-out")) == [
    "Open a bank account on Fri, Mar 19. That takes an address certificate in place of a lease.",
  ]
}

test "extending a visa breaks a second circle" {
  tab = newcomer(visa_expires: "2027-03-04")
  expect tab.texts(css(".detours .seal"))[..2] == ["Entry visa", "Residence card"]
  expect tab.count(css(".way-out")) == 2
  expect tab.texts(css(".way-out"))[0]
    == "Extend the entry visa on Tue, Mar 2. That takes the one you hold and a work contract in place of a residence card."
}

test "a residence card that's only her identity is no part of the way out" {
  tab = begin()
  answer_all(tab, [("a work contract", ""), ("a residence card", "2028-01-01")], coming: [
    ("a passport", "2027-03-15", "2037-01-01"),
  ])
  expect tab.texts(css(".way-out")) == [
    "Rent a home on a guarantee on Wed, Mar 3. That takes an employer's guarantee in place of a payslip.",
  ]
}

test "the examples are told what gets them out" {
  (person, ending) = each(
    ("Inês", "That takes an address certificate in place of a lease."),
    ("Yuna", "That takes the one you hold and a work contract in place of a residence card."),
  )
  expect example(person).texts(css(".way-out"))[0].ends_with(ending)
}

test "someone who has a lease was never in the circle" {
  tab = begin()
  later = "2028-01-01"
  answer_all(tab, [("a passport", later), ("an entry visa", later), ("a lease", later)])
  expect tab.is_visible("Your errands") and tab.count(css(".detours")) == 0
}

test "the arrow that's crossed out is the one from the lease to the payslip" {
  tab = newcomer()
  [lease, payslip, _] = tab.bounding_boxes(css(".detours .seal")) else panic("there are three")
  cross = tab.bounding_box(css(".detours .cross"))
  expect cross.x > lease.x + lease.width and lease.y < cross.y < payslip.y and payslip.x > lease.x
}
