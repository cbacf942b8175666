import test_tabs { css }
import ../visitor { answer_all, begin, headline, newcomer }

with test_tabs

// The Migration Bureau first opens on Tuesday, March 2.
test "a visa that runs out before it can be extended closes a circle, and no date is given" {
  tab = newcomer(visa_expires: "2027-03-01")
  expect headline(tab) == "Your papers are waiting for each other."
  expect tab.texts(css(".circle"))
    == ["To get an entry visa you need a residence card, which needs an entry visa."]
  expect tab.texts(css(".seal")) == ["Entry visa", "Residence card"]
  expect tab.texts(css(".blocked p")) == [
    "Yours is only valid through Mar 1, 2027, which isn't long enough.",
    "Apply for a new entry visa: needs a residence card.",
    "Extend the entry visa: needs an entry visa.",
    "Apply for a residence card: needs an entry visa.",
  ]
  expect tab.count(css(".step")) == 0 and not tab.has_text(css(".verdict"), "Mar")
}

test "one more day on the visa opens the circle" {
  tab = newcomer(visa_expires: "2027-03-01")
  tab.click("Change my answer about an entry visa")
  tab.click("Yes")
  tab.type("Valid through", "2027-03-02")
  tab.click("Save")
  answer_all(tab, [])
  expect headline(tab) == "Monday, March 29, 2027"
}

test "with no passport and no birth certificate, their circle is named" {
  tab = begin()
  answer_all(tab, [("a work contract", ""), ("an entry visa", "2027-09-01")])
  expect tab.texts(css(".circle"))
    == ["To get a passport you need a birth certificate, which needs a passport."]
}

test "a paper that won't come for over a year gives no date either" {
  tab = begin()
  tab.click("It's on its way")
  tab.type("Arrives on", "2029-01-01")
  tab.click("A year or more")
  tab.click("Save")
  answer_all(tab, [("a residence card", "2035-01-01")])
  expect headline(tab) == "Your file can't be finished within a year."
}
