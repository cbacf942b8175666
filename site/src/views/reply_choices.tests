import test_tabs { BrowserTab, css }
import ../visitor { answer_all, begin, headline, mark_done }

with test_tabs

// Someone with a contract, whose passport and visa are valid through these days.
fn holding(passport: Str, visa: Str) -> BrowserTab {
  tab = begin()
  answer_all(tab, [("a passport", passport), ("an entry visa", visa), ("a work contract", "")])
  tab
}

fn say_on_its_way(tab: BrowserTab, arrives: Str, expires: Str) {
  tab.click("It's on its way")
  tab.type("Arrives on", arrives)
  tab.type("Valid through", expires)
  tab.click("Save")
}

test "a new passport on its way doesn't take the place of the one in her hand" {
  tab = holding(passport: "2027-03-10", visa: "2027-03-07")
  expect headline(tab) == "Monday, April 5, 2027" and tab.has_text(css(".errands"), "new passport")
  tab.click("Change passport")
  say_on_its_way(tab, "2027-03-15", "2037-03-01")
  answer_all(tab, [])
  expect headline(tab) == "Monday, March 29, 2027"
  expect not tab.has_text(css(".errands"), "new passport")
}

test "saying that an extension is late keeps the visa in her hand" {
  tab = holding(passport: "2031-03-01", visa: "2027-03-18")
  mark_done(tab, "Extend the entry visa", "2027-02-25")
  tab.click("Change: Extend the entry visa, 2027-02-25")
  expect tab.is_visible(
    "Your answer will replace what you marked as done: Extend the entry visa on Thu, Feb 25."
  )
  say_on_its_way(tab, "2027-03-29", "2027-04-27")
  answer_all(tab, [])
  expect headline(tab) == "Monday, March 29, 2027" and tab.count(css(".visit")) == 0
}
