import json
import test_tabs { BrowserTab, css, open_blank_tab, open_tab, role, wait }
import ./rules/answers { Visit }
import ./rules/days_off { Trip }
import ./rules/examples { Example }
import ./visitor { begin, come_back, entries, headline, in_days, newcomer, rule_out }

with test_tabs

test "the first day is today unless she changes it, and can't be left blank" {
  tab = open_tab("/")
  expect tab.value("First day you can run errands") == "2027-03-01"
  tab.type("First day you can run errands", "")
  tab.click("Start")
  expect headline(tab) == "You need papers to get papers."
}

test "a newcomer's answers lead to a date, which is still there after a reload" {
  tab = newcomer()
  expect tab.is_visible("Monday, March 29, 2027")
  tab.reload()
  expect tab.is_visible("Monday, March 29, 2027")
}

test "the example in README.md runs as shown, whatever today is" {
  wait(24h * each(0, 4000))
  tab = newcomer(
    first_day: "2100-03-01",
    passport_expires: "2104-01-01",
    visa_expires: "2100-05-30",
  )
  expect headline(tab) == "Monday, March 29, 2100"
  expect tab.texts(css(".day h3, .step h4")) == [
    "Mon, Mar 1", "1. Have photos taken", "2. Ask for an employer's guarantee",
    "3. Have a medical exam",
    "Wed, Mar 3", "4. Rent a home on a guarantee",
    "Tue, Mar 9", "5. Apply for a tax number", "6. Apply for a residence card",
    "Mon, Mar 15", "7. Have a medical exam", "8. Open a bank account",
    "Wed, Mar 24", "9. Join the Health Fund",
    "Mon, Mar 29", "10. Finish the file",
  ]
  expect tab.has_text(css(".way-out"), "takes an employer's guarantee in place of a payslip")
  tab.click("I can't do this: errand 2")
  expect headline(tab) == "Tuesday, March 30, 2100"
  rule_out(tab, "Check in at the guesthouse")
  expect tab.texts(css(".circle.main")) == [
    "To get a bank account you need a lease, which needs a payslip, which needs a bank account.",
  ]
}

test "a question shows the branch that led to it" {
  tab = begin()
  tab.click("No")
  while headline(tab) != "Do you have a birth certificate?" {
    tab.click("Yes")
    if tab.is_visible("Save") {
      tab.click("A year or more")
      tab.click("Save")
    }
  }

  expect tab.texts(css(".trail strong")) == ["Finish the file", "Apply for a new passport"]
  expect tab.texts(css(".trail p span"))[1] == "That takes a birth certificate or a passport."
}

test "a paper that expires isn't accepted without its date" {
  tab = begin()
  tab.click("Yes")
  expect tab.is_disabled("Save")
  tab.click("A month")
  expect tab.value("Valid through") == "2027-03-31"
  tab.click("Back")
  expect headline(tab) == "Do you have a passport?" and tab.is_visible("No")
}

test "a paper that's on its way can't expire before it arrives" {
  tab = begin()
  tab.click("It's on its way")
  tab.type("Arrives on", "2027-03-10")
  tab.type("Valid through", "2027-03-09")
  expect tab.is_visible("It can't expire before it arrives.") and tab.is_disabled("Save")
  tab.click("A week")
  expect tab.value("Valid through") == "2027-03-17" and tab.is_enabled("Save")
}

test "a double click answers one question, and an answer can be taken back" {
  tab = begin()
  tab.double_click("No")
  expect tab.is_visible("Question 2 of 18 at most")
  tab.click("Take back my last answer")
  expect headline(tab) == "Do you have a passport?" and tab.is_focused(css("h1"))
}

// The labels of the buttons that show, which `screen` puts in brackets.
fn buttons(tab: BrowserTab) -> List<Text> {
  tab.screen()
    .split('[')
    .list()[1..]
    .map(rest => "{rest.cut(']').0}")
    .filter(label => { tab.count(role(:button, label)) == 1 })
}

// Reopens the page with these answers, and returns those that were saved.
fn put_back(tab: BrowserTab, answers: Str) -> Text? {
  saved = tab.stored(:local, "answers")
  tab.store(:local, "answers", answers)
  tab.reload()
  saved
}

test "on any button, a double click saves just what a single click would" {
  set_time_limit(4m)
  var told = each(Example.just_landed, :no_way_in).answers(in_days(0))
  told.ruled_out += ["postal-account", "translation"]
  told.days_off = [
    :workday(:monday),
    :workday(:saturday),
    :trip(Trip { first: in_days(7), last: in_days(11) }),
  ]
  told.visits =
    ["photos", "medical", "birth-certificate"].map(id => Visit { way_id: id, date: in_days(0) })
  tab = come_back(told)
  labels = buttons(tab)
  expect labels.count(label => label.starts_with("Undo")) == 3
  before = json.encode(told)
  var differ = List<Text>()
  for label in labels {
    tab.click(role(:button, label))
    once = put_back(tab, before)
    if once == before { continue }
    tab.double_click(role(:button, label))
    if put_back(tab, before) != once { differ.push(label) }
  }

  expect differ == []
}

test "an example opens a finished folder, and starting over leads back to the others" {
  tab = open_tab("/")
  tab.click(css("b", text: "Amara"))
  expect headline(tab) == "Monday, March 29, 2027"
  tab.click("Start over")
  tab.click(css("b", text: "Dalia"))
  expect tab.texts(css(".seal")) == ["Bank account", "Lease", "Payslip"]
  expect tab.is_visible("No date can be promised")
}

test "Y and N answer a question, but not while a key is held down or a date is being asked for" {
  tab = begin()
  tab.press("y")
  expect tab.is_focused("Valid through")
  tab.press_in("A month", "n")
  expect tab.is_visible("Question 1 of 18 at most")
  tab.click("Back")
  tab.key_down("n")
  tab.key_repeat("n")
  tab.key_up("n")
  expect tab.is_visible("Question 2 of 18 at most")
    and tab.texts(css(".tags button")) == ["Passport"]
}

test "every screen fits a narrow phone" {
  tab = open_tab("/")
  tab.resize(340, 700)
  for target in [
    "Start",
    "It's on its way",
    "Start over",
    css("b", text: "Yuna"),
    "Add a workday",
    "Save",
    "Add a workday",
    "Save",
    "Start over",
    css("b", text: "Dalia"),
    "Rule book",
  ] {
    expect not tab.overflows_horizontally(css("html"))
    tab.click(target)
  }

  expect not tab.overflows_horizontally(css("html"))
}

test "random clicks and keys don't break a plan or a circle" {
  set_time_limit(120s)
  tab = open_tab("/")
  tab.click(css("b", text: each("Yuna", "Dalia")))
  tab.run_random_steps(80)
}

test "answers that can't be read lead back to the start" {
  tab = newcomer()
  tab.store(:local, "answers", `{"first_day": "9999-12-31"}`)
  tab.reload()
  expect headline(tab) == "You need papers to get papers."
}

// The advice is what the page gave for these answers before a reply had room for a renewal.
test "answers that were saved with one copy of each paper open with the same advice" {
  tab = open_tab("/")
  _ = put_back(
    tab,
    [
      `{"first_day":"2027-03-01","replies":[{"paper":"passport","dates":{"expires":"2031-01-01"}},`,
      `{"paper":"residence_card"},{"paper":"contract","dates":{}},{"paper":"bank_account"},`,
      `{"paper":"lease"},{"paper":"address_certificate"},{"paper":"tax_number"},{"paper":"medical"},`,
      `{"paper":"visa","dates":{"expires":"2027-03-07"}},{"paper":"photos"},`,
      `{"paper":"driving_license"},{"paper":"translation"},{"paper":"birth_certificate"},`,
      `{"paper":"host_letter"},{"paper":"payslip"},{"paper":"guarantee"},{"paper":"lodging_slip"},`,
      `{"paper":"insurance","dates":{"arrives":"2027-03-31","expires":"2027-04-30"}}],`,
      `"ruled_out":["bank-account"],"visits":[{"way_id":"guarantee","date":"2027-03-01"}]}`,
    ].join(""),
  )
  expect headline(tab) == "Wednesday, March 31, 2027" and entries(tab) == []
  expect tab.texts(css(".day h3, .step h4")) == [
    "Mon, Mar 1", "1. Have photos taken", "2. Have a medical exam",
    "Tue, Mar 2", "3. Extend the entry visa",
    "Wed, Mar 3", "4. Rent a home on a guarantee",
    "Tue, Mar 9", "5. Apply for a tax number", "6. Apply for a residence card",
    "Mon, Mar 15", "7. Open a postal bank account",
    "Wed, Mar 31", "8. Finish the file",
  ]
}

test "today is the day where she is, and not in UTC" {
  tab = open_blank_tab()
  tab.set_time_zone("Pacific/Honolulu")
  tab.visit("/")
  expect tab.value("First day you can run errands") == "2027-02-28"
}
