// A paper that was due, and hasn't come.
import test_tabs { BrowserTab, css, role, wait }
import ../visitor { answer_all, begin, example, headline, mark_done }

with test_tabs

const too_early = "The day must be after today. A paper that has come counts as in your hand."

// It's Thursday, March 4, and Amara's guarantee was due yesterday.
fn late_guarantee() -> BrowserTab {
  tab = example("Amara")
  for task in ["Have photos taken", "Ask for an employer's guarantee", "Have a medical exam"] {
    mark_done(tab, task, "2027-03-01")
  }

  wait(72h)
  tab.click("Change: Ask for an employer's guarantee, 2027-03-01")
  tab.click("That one hasn't come yet")
  tab
}

test "a guarantee that hasn't come can't be saved until she gives a day after today" {
  tab = late_guarantee()
  expect tab.value("Arrives on") == "" and tab.value("Valid through") == "2027-03-23"
  expect tab.is_disabled("Save") and not tab.is_visible(too_early)
  for day in ["2027-03-03", "2027-03-04"] {
    tab.type("Arrives on", day)
    expect tab.is_disabled("Save") and tab.texts(css("dialog [role=alert]")) == [too_early]
  }

  tab.click("Cancel")
  expect tab.is_visible("Undo: Ask for an employer's guarantee, 2027-03-01")
}

test "she rents a home once the late guarantee has come" {
  (arrives, rents_on, date) =
    each((8, "Tue, Mar 9", "Monday, April 5, 2027"), (5, "Fri, Mar 5", "Monday, March 29, 2027"))
  tab = late_guarantee()
  tab.type("Arrives on", "2027-03-0{arrives}")
  tab.click("Save")
  expect tab.is_visible("Arrives on Mar {arrives}, 2027") and headline(tab) == date
  renting = tab.texts(css(".day")).filter(day => day.contains("Rent a home"))
  expect renting.map(day => day.starts_with(rents_on)) == [true]
}

test "an overdue tax number counts as in hand, until she gives it a day after today" {
  tab = begin()
  held = [("a passport", "2031-03-01"), ("an entry visa", "2027-05-30"), ("a work contract", "")]
  answer_all(tab, held)
  tab.click("Change tax number")
  tab.click("It's on its way")
  tab.type("Arrives on", "2027-03-03")
  tab.click("Save")
  wait(168h)
  answer_all(tab, [])
  expect headline(tab) == "Tuesday, March 30, 2027"
  expect tab.texts(css("[aria-label='Change tax number'] small")) == ["Doesn't expire"]

  tab.click("Change tax number")
  tab.click("It's on its way")
  expect tab.value("Arrives on") == ""
  tab.type("Arrives on", "2027-03-08")
  expect tab.is_disabled("Save") and tab.is_visible(too_early)
  tab.type("Arrives on", "2027-03-22")
  tab.click("Save")
  answer_all(tab, [])
  expect headline(tab) == "Monday, April 5, 2027"
}

// The page only looks at the clock once a minute, and it was opened half way through one.
test "a form that's open at midnight doesn't take the day that has just begun" {
  wait(30s)
  tab = begin()
  tab.click("It's on its way")
  tab.type("Arrives on", "2027-03-02")
  tab.click("A month")
  wait(15h - 20s)
  tab.click("Save")
  expect tab.is_visible(too_early) and tab.count(css(".held")) == 0
}
