import test_tabs { css }
import ../visitor { answer_all, begin, headline }

with test_tabs

test "a visa with a month left has run out by a first day that's five weeks away" {
  tab = begin(first_day: "2027-04-05")
  answer_all(tab, [("a passport", "2031-01-01"), ("an entry visa", "2027-05-30")])
  tab.click("Change entry visa")
  tab.click("Yes")
  tab.click("A month")
  tab.click("Save")
  expect headline(tab) == "Your papers are waiting for each other."
  expect tab.texts(css(".lapsed"))
    == ["Yours is only valid through Mar 31, 2027, which isn't long enough."]
}
