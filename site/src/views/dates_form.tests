import test_tabs { css }
import ../visitor { answer_all, begin, headline, in_days }

with test_tabs

test "a visa with a month left has run out by a first day that's five weeks away" {
  tab = begin(first_day: "2027-04-05")
  answer_all(tab, [("a passport", "2031-01-01"), ("an entry visa", "2027-05-30")])
  tab.click("Change entry visa")
  tab.click("Yes")
  tab.click("A month")
  tab.click("Save")
  expect headline(tab) == "Your papers are waiting for each other."
  expect tab.texts(css(".lapsed"))
    == ["Yours is only valid through Mar 31, 2027, which isn't long enough."]
}

test "the time left on a paper runs from today or from its arrival, whatever her first day is" (
  first_day: i8,
  arrives: i8?,
) {
  tab = begin(first_day: "{in_days(first_day)}")
  tab.click(if arrives is none { "Yes" } else { "It's on its way" })
  if arrives is some(days) { tab.type("Arrives on", "{in_days(days)}") }
  for (label, days) in [("A week", 7), ("A month", 30), ("3 months", 90), ("A year or more", 365)] {
    tab.click(label)
    expect tab.value("Valid through") == "{in_days(Int(arrives else 0) + days)}"
  }
}
