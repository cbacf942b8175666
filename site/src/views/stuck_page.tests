import test_tabs { css, wait }
import ../rules/knots { find_knots }
import ../rules/samples { way }
import ../visitor {
  add_trip, add_workday, answer_all, begin, example, headline, newcomer, rule_out, say_on_its_way,
}

with test_tabs

// The Migration Bureau first opens on Tuesday, March 2.
test "a visa that runs out before it can be extended closes a circle, and no date is given" {
  tab = newcomer(visa_expires: "2027-03-01")
  expect headline(tab) == "Your papers are waiting for each other."
  expect tab.texts(css(".circle"))
    == ["To get an entry visa you need a residence card, which needs an entry visa."]
  expect tab.texts(css(".seal")) == ["Entry visa", "Residence card"]
  expect tab.texts(css(".blocked p")) == [
    "Yours is only valid through Mar 1, 2027, which isn't long enough.",
    "Apply for a new entry visa: needs a residence card.",
    "Extend the entry visa: needs an entry visa.",
    "Apply for a residence card: needs an entry visa.",
  ]
  expect tab.count(css(".step")) == 0 and not tab.has_text(css(".verdict"), "Mar")
}

// The second visa lasts from a Friday to a Monday, so the Migration Bureau never sees it.
test "with two copies that don't last, each is given its own last day" {
  tab = newcomer(visa_expires: "2027-03-01")
  tab.click("Change my answer about an entry visa")
  say_on_its_way(tab, "2027-03-05", "2027-03-08")
  answer_all(tab, [])
  second = "The one that arrives on Mar 5, 2027 is only valid through Mar 8, 2027, which isn't long enough."
  expect tab.texts(css(".lapsed"))
    == ["Yours is only valid through Mar 1, 2027, which isn't long enough.", second]
  wait(24h)
  expect tab.texts(css(".lapsed")) == ["Yours ran out on Mar 1, 2027.", second]
  wait(72h)
  expect tab.texts(css(".lapsed"))
    == ["Yours is only valid through Mar 8, 2027, which isn't long enough."]
}

test "one more day on the visa opens the circle" {
  tab = newcomer(visa_expires: "2027-03-01")
  tab.click("Change my answer about an entry visa")
  tab.click("Yes")
  tab.type("Valid through", "2027-03-02")
  tab.click("Save")
  answer_all(tab, [])
  expect headline(tab) == "Monday, March 29, 2027"
}

test "with no passport and no birth certificate, their circle is named" {
  tab = begin()
  answer_all(tab, [("a work contract", ""), ("an entry visa", "2027-09-01")])
  expect tab.texts(css(".circle"))
    == ["To get a passport you need a birth certificate, which needs a passport."]
}

test "a paper that won't come for over a year gives no date either" {
  tab = begin()
  say_on_its_way(tab, "2029-01-01", "2030-01-01")
  answer_all(tab, [("a residence card", "2035-01-01")])
  expect headline(tab) == "Your file can't be finished within a year." and tab.is_visible("Print")
}

test "with both ways around it ruled out, the circle of the brief is named in full" {
  tab = newcomer()
  rule_out(tab, "Ask for an employer's guarantee")
  rule_out(tab, "Check in at the guesthouse")
  expect tab.texts(css(".circle.main")) == [
    "To get a bank account you need a lease, which needs a payslip, which needs a bank account.",
  ]
  expect tab.texts(css(".seal")) == ["Bank account", "Lease", "Payslip"]
  expect tab.is_visible(
    "Open a bank account: needs a lease, an address certificate or a residence card."
  )
  tab.click("Allow it again: Ask for an employer's guarantee")
  expect headline(tab) == "Monday, March 29, 2027"
}

test "the circles that are tied up with the main one are named too, and so is every shut door" {
  tab = newcomer()
  rule_out(tab, "Ask for an employer's guarantee")
  rule_out(tab, "Check in at the guesthouse")
  expect tab.texts(css(".circle"))[1..] == [
    "To get an address certificate you need a lease, which needs a payslip, which needs a bank account, which needs an address certificate.",
    "To get a residence card you need a lease, which needs a payslip, which needs a bank account, which needs a residence card.",
  ]
  expect tab.texts(css(".blocked h4")) == [
    "Employer's guarantee", "Guesthouse slip", "Host's letter", "Bank account", "Lease", "Payslip",
    "Address certificate", "Residence card",
  ]
  expect tab.is_visible("No office in Rondavia issues one.")
}

test "ruling out the only way to a paper is a dead end, and isn't called a circle" {
  tab = newcomer()
  rule_out(tab, "Have photos taken")
  expect headline(tab) == "A paper that you need is out of reach."
  expect tab.is_visible("A dead end") and tab.count(css(".ring")) == 0
  expect tab.texts(css(".blocked h4")) == ["Photo strip", "Residence card"]
}

test "two circles that each stop her are both drawn" {
  tab = newcomer()
  for paper in ["passport", "entry visa"] {
    tab.click("Change {paper}")
    tab.click("No")
  }

  expect tab.texts(css(".seal"))
    == ["Entry visa", "Residence card", "Passport", "Birth certificate"]
}

test "a circle is named even when there's a dead end as well" {
  tab = newcomer()
  rule_out(tab, "Have a medical exam")
  tab.click("Change passport")
  tab.click("No")
  expect headline(tab) == "Your papers are waiting for each other."
  expect tab.texts(css(".knot h2")) == ["A dead end", "An unbreakable circle"]
  expect tab.texts(css(".circle"))
    == ["To get a passport you need a birth certificate, which needs a passport."]
}

test "a door that lacks two proofs names both" {
  bank = way(:bank_account, [[:lease], [:payslip, :lease]])
  ways = [bank, way(:lease, [[:payslip]]), way(:payslip, [[:lease]]), way(:file, [[:bank_account]])]
  [knot] = find_knots(ways, []) else panic("there's one knot")
  expect why_shut(knot, bank) == "Get a bank account: needs a lease, and also a payslip or a lease."
}

test "an office that's open only on her workdays is a shut door, which she didn't rule out" {
  tab = example("Amara")
  add_workday(tab, "Tuesday")
  add_workday(tab, "Thursday")
  expect tab.texts(css(".knot h2")) == ["A dead end"]
  expect tab.texts(css(".blocked h4")) == ["Residence card"]
  expect tab.texts(css(".blocked p")) == [
    "Apply for a residence card: the Migration Bureau is open only on your workdays (Tue and Thu).",
  ]
}

// Each of these shuts an office on the circle, or one that would be a way out of it.
test "workdays don't hide a circle that would stop her without them" {
  tab = example("Dalia")
  circles = tab.texts(css(".circle"))
  expect circles.size == 3
  (days, door) = each(
    ("Friday", "Get on the payroll: the Payroll office is open only on your workdays (Fri)."),
    (
      "Tuesday Thursday",
      "Apply for a residence card: the Migration Bureau is open only on your workdays (Tue and Thu).",
    ),
  )
  for day in days.words() { add_workday(tab, day) }
  expect tab.texts(css(".circle")) == circles and tab.count(css(".knot")) == 1
  expect tab.is_visible(door) and tab.count(css(".cost")) == 0
}

test "an office that her workdays shut is shown beside a circle that has no need of it" {
  tab = example("Dalia")
  add_workday(tab, "Wednesday")
  add_workday(tab, "Friday")
  tab.click("Change health card")
  tab.click("No")
  expect tab.texts(css(".knot h2")) == ["An unbreakable circle", "A dead end"]
  expect tab.is_visible(
    "Join the Health Fund: the Health Fund is open only on your workdays (Wed and Fri)."
  )
}

test "the page with no date prints its circle and her entries, without the buttons" {
  tab = example("Dalia")
  add_trip(tab, "03-08", "03-12")
  buttons = [
    "Print",
    "Change my answer about a lease",
    "Allow it again: Check in at the guesthouse",
  ]
  expect buttons.all(label => tab.is_visible(label))
  tab.set_printing(true)
  expect tab.is_visible("An unbreakable circle") and not buttons.any(label => tab.is_visible(label))
  expect tab.texts(css(".printed li")) == ["Trip from Mar 8 to Mar 12, 2027"]
}
