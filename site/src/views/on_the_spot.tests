// Photos and the contract, on every screen that counts on them.
import test_tabs { BrowserTab, css }
import ../rules/answers { Visit }
import ../rules/examples { Example }
import ../visitor {
  answer_all, begin, calendar_lines, come_back, example, headline, in_days, mark_done, rule_out,
  save_arrival, say_on_its_way,
}

with test_tabs

fn schedule(tab: BrowserTab) -> List<Text> { tab.texts(css(".day h3, .step h4")) }

// What each event of the calendar file says, in the order of the errands.
fn descriptions(tab: BrowserTab) -> List<Text> {
  calendar_lines(tab).filter_map(line => "{try line.strip_prefix("DESCRIPTION:")}")
}

// Someone who lacks only a contract.
fn all_but_the_contract() -> BrowserTab {
  tab = begin()
  answer_all(tab, [
    ("a passport", "2031-03-01"),
    ("a residence card", "2028-03-01"),
    ("a lease", "2028-03-01"),
    ("a bank account", ""),
    ("a tax number", ""),
    ("a health card", "2028-03-01"),
  ])
  tab
}

test "photos are handed over on the spot, and their 180 days begin then" {
  tab = example("Amara")
  expect headline(tab) == "Monday, March 29, 2027"
  expect schedule(tab)[..2] == ["Mon, Mar 1", "1. Have photos taken"]
  expect tab.texts(css(".outcome"))[..2] == [
    "Photo strip, handed over on the spot and valid through Aug 27, 2027",
    "Employer's guarantee, ready on Wed, Mar 3 and valid through Mar 23, 2027",
  ]
  expect descriptions(tab)[0]
    == `Get: Photo strip\, handed over on the spot and valid through Aug 27\, 2027`
}

test "photos that she has had taken were handed over on the spot, whenever she marked them" {
  was_saved_before = each(false, true)
  var told = Example.just_landed.answers(in_days(0))
  if was_saved_before {
    told.visits = [Visit { way_id: "photos", date: in_days(-3) }]
  }

  tab = come_back(told)
  if not was_saved_before { mark_done(tab, "Have photos taken", "2027-02-26") }
  expect tab.texts(css(".visit small"))
    == ["Photo strip, handed over on the spot and valid through Aug 24, 2027"]
  expect not tab.has_text(css(".errands"), "Have photos taken")
  expect headline(tab) == "Monday, March 29, 2027"
}

test "the contract is handed over on the spot" {
  tab = all_but_the_contract()
  tab.click("Change health card")
  tab.click("That one hasn't come yet")
  save_arrival(tab, "2027-03-04")
  expect headline(tab) == "Thursday, March 4, 2027"
  expect schedule(tab)
    == ["Mon, Mar 1", "1. Sign the work contract", "Thu, Mar 4", "2. Finish the file"]
  expect tab.texts(css(".outcome")) == ["Work contract, handed over on the spot"]
  expect descriptions(tab)[0]
    == `Bring: Passport (Identity)\nGet: Work contract\, handed over on the spot`
  mark_done(tab, "Sign the work contract", "2027-03-01")
  expect tab.texts(css(".visit small")) == ["Work contract, handed over on the spot"]
}

test "the file can be finished on the day that she signs the contract, marked as done or not" {
  tab = all_but_the_contract()
  expect schedule(tab) == ["Mon, Mar 1", "1. Sign the work contract", "2. Finish the file"]
  mark_done(tab, "Sign the work contract", "2027-03-01")
  expect schedule(tab) == ["Mon, Mar 1", "1. Finish the file"]
}

// The Migration Bureau opens on Tuesday, which is her visa's last day.
test "a contract that she signs in the morning saves a visa that runs out that day" {
  tab = begin(first_day: "2027-03-02")
  answer_all(tab, [("a passport", "2031-03-01"), ("an entry visa", "2027-03-02")])
  expect schedule(tab)[..5] == [
    "Tue, Mar 2",
    "1. Sign the work contract",
    "2. Have photos taken",
    "3. Extend the entry visa",
    "4. Ask for an employer's guarantee",
  ]
}

test "a card says when its errand has to come first, and so does its event if that's the plan" {
  tab = begin(first_day: "2027-03-02")
  answer_all(tab, [("a passport", "2031-03-01"), ("an entry visa", "2027-03-02")])
  expect tab.texts(css(".step:has(.order) h4"))
    == ["1. Sign the work contract", "2. Have photos taken"]
  expect tab.texts(css(".order")) == [
    "Do this first, since you show it later the same day.",
    "If you wait until Thu, Mar 11, do this first, since you show it later that day.",
  ]
  expect descriptions(tab).filter(it => it.contains("first")) == [
    `Bring: Passport (Identity)\nGet: Work contract\, handed over on the spot\nDo this first\, since you show it later the same day.`,
  ]
}

test "photos that she says are on their way come when she says" {
  tab = example("Amara")
  rule_out(tab, "Have photos taken")
  tab.click("Change photo strip")
  say_on_its_way(tab, "2027-03-15", "2027-09-01")
  answer_all(tab, [])
  expect headline(tab) == "Tuesday, March 30, 2027"
  applied = tab.texts(css(".day")).filter(day => day.contains("Apply for a residence card"))
  expect applied.map(day => day.starts_with("Tue, Mar 16")) == [true]
  expect tab.is_visible("Arrives on Mar 15, 2027")
  expect tab.count(
    css(".lane[aria-label^='Photo strip: in hand from Mar 15 through Sep 1'] .waiting")
  ) == 1
}

test "a contract that she says is on its way comes when she says" {
  tab = all_but_the_contract()
  rule_out(tab, "Sign the work contract")
  tab.click("Change work contract")
  say_on_its_way(tab, "2027-03-03")
  answer_all(tab, [])
  expect schedule(tab) == ["Wed, Mar 3", "1. Finish the file"]
}

test "Inês and Yuna each get a date, and Dalia is shown her three circles" {
  (person, ending, circles) = each(
    ("Inês", "Thursday, March 18, 2027", 0),
    ("Yuna", "Monday, March 29, 2027", 0),
    ("Dalia", "Your papers are waiting for each other.", 3),
  )
  tab = example(person)
  expect headline(tab) == ending
  dalias: List<Text> = [
    "To get a bank account you need a lease, which needs a payslip, which needs a bank account.",
    "To get an address certificate you need a lease, which needs a payslip, which needs a bank account, which needs an address certificate.",
    "To get a residence card you need a lease, which needs a payslip, which needs a bank account, which needs a residence card.",
  ]
  expect tab.texts(css(".knot .circle")) == dalias[..circles]
}
