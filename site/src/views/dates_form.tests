import test_tabs { css }
import ../visitor { answer_all, begin, dates_in_form, example, headline, in_days, save_arrival }

with test_tabs

test "a visa with a month left has run out by a first day that's five weeks away" {
  tab = begin(first_day: "2027-04-05")
  answer_all(tab, [("a passport", "2031-01-01"), ("an entry visa", "2027-05-30")])
  tab.click("Change entry visa")
  tab.click("Yes")
  tab.click("A month")
  tab.click("Save")
  expect headline(tab) == "Your papers are waiting for each other."
  expect tab.texts(css(".lapsed"))
    == ["Yours is only valid through Mar 31, 2027, which isn't long enough."]
}

test "the time left on a paper runs from today or from its arrival, whatever her first day is" (
  first_day: i8,
  arrives: i8?,
) {
  tab = begin(first_day: "{in_days(first_day)}")
  tab.click(if arrives is none { "Yes" } else { "It's on its way" })
  if arrives is some(days) { tab.type("Arrives on", "{in_days(days)}") }
  for (label, days) in [("A week", 7), ("A month", 30), ("3 months", 90), ("A year or more", 365)] {
    tab.click(label)
    expect tab.value("Valid through") == "{in_days(Int(arrives else 0) + days)}"
  }
}

test "a last day that she types for the copy in her hand is kept when she adds the one on its way" {
  tab = begin()
  answer_all(tab, [("a work contract", ""), ("an entry visa", "2027-05-30")], coming: [
    ("a passport", "2027-03-15", "2037-03-01"),
  ])
  expect headline(tab) == "Monday, April 12, 2027"
  tab.click("Change passport")
  tab.click("Yes")
  expect tab.value("Valid through") == "2037-03-01"
  tab.type("Valid through", "2027-03-20")
  tab.click("I also have one on its way")
  expect dates_in_form(tab) == ["2027-03-20", "2027-03-15", "2037-03-01"]
  expect tab.is_focused("Arrives on")
  tab.click("Save")
  answer_all(tab, [])
  expect headline(tab) == "Monday, March 29, 2027"
}

test "a contract in her hand can't be called late, and one on its way only has a day of arrival" {
  tab = example("Amara")
  tab.click("Change work contract")
  expect not tab.is_visible("That one hasn't come yet")
  tab.click("It's on its way")
  expect tab.texts(css("dialog label")) == ["Arrives on"] and tab.value("Arrives on") == ""
  save_arrival(tab, "2027-03-05")
  answer_all(tab, [])
  expect headline(tab) == "Monday, March 29, 2027" and tab.count(css(".step")) == 11
  expect tab.texts(css(".day h3, .step h4"))[..2] == ["Mon, Mar 1", "1. Sign the work contract"]
}
