import test_tabs { css, open_tab }
import ../visitor { add_trip, add_workday, answer_all, begin, entries, example, headline }

with test_tabs

test "no errand falls in a trip, and trips are still there after a reload" {
  tab = example("Amara")
  add_trip(tab, "03-27", "03-28")
  add_trip(tab, "03-08", "03-12")
  expect headline(tab) == "Thursday, April 1, 2027"
  tab.reload()
  expect headline(tab) == "Thursday, April 1, 2027"
  expect entries(tab) == ["Trip from Mar 8 to Mar 12, 2027", "Trip from Mar 27 to Mar 28, 2027"]
  days = tab.texts(css(".day h3"))
  expect days.size > 3
  expect [8, 9, 10, 11, 12, 27, 28].all(away => not days.any(day => day.ends_with("Mar {away}")))
  tab.click("Remove: Trip from Mar 8 to Mar 12, 2027")
  answer_all(tab, [])
  expect headline(tab) == "Monday, March 29, 2027" and tab.is_focused(css(".days-off"))
}

// With no trip, the first medical exam can wait until March 4. The photos can be taken on the day
// that she's back, and shown then.
test "no card says that it can wait until a day when she's away" {
  tab = example("Amara")
  add_trip(tab, "03-04", "03-08")
  expect headline(tab) == "Monday, March 29, 2027"
  rooms = tab.texts(css(".room"))
  expect rooms[..3] == ["Can wait until Tue, Mar 9", "Keep to this day", "Keep to this day"]
  expect [4, 5, 6, 7, 8].all(away => not rooms.any(room => room.ends_with("Mar {away}")))
}

test "a trip that ends before it begins, or has no end, can't be saved" {
  tab = example("Amara")
  tab.click("Add a trip")
  tab.type("First day away", "2027-03-08")
  expect tab.is_disabled("Save")
  tab.type("Last day away", "2027-03-04")
  expect tab.is_visible("A trip can't end before it begins.") and tab.is_disabled("Save")
  tab.press_in("Last day away", "enter")
  tab.click("Cancel")
  expect entries(tab) == []
}

test "on a workday she's sent to no office but the desk" {
  tab = example("Amara")
  add_workday(tab, "Monday")
  expect headline(tab) == "Monday, March 29, 2027"
  mondays = tab.texts(css(".day")).filter(day => day.starts_with("Mon"))
  expect mondays.map(day => day.split_text(", open ").list().size - 1) == [1, 1]
  expect mondays.all(day => day.contains("Onboarding desk, open "))
  expect not tab.texts(css(".room")).any(room => room.contains("Mon"))
  add_workday(tab, "Wednesday")
  expect headline(tab) == "Tuesday, March 30, 2027"
}

test "the file isn't finished on the day of a trip" {
  tab = example("Amara")
  add_trip(tab, "03-29", "03-29")
  expect headline(tab) == "Tuesday, March 30, 2027" and entries(tab) == ["Trip on Mar 29, 2027"]
}

test "an entry is corrected from what it was, and one that's the same as another is kept once" {
  tab = begin()
  tab.click("Add a workday")
  tab.click("Save")
  tab.click("Add a workday")
  tab.click("Save")
  tab.click("Change: Work on Tuesdays")
  expect tab.value("Day of the week") == "tuesday"
  tab.type("Day of the week", "Friday")
  tab.click("Save")
  expect entries(tab) == ["Work on Mondays", "Work on Fridays"]
  add_workday(tab, "Friday")
  add_trip(tab, "01-02", "01-03")
  tab.click("Change: Trip from Jan 2 to Jan 3, 2027")
  expect tab.value("Last day away") == "2027-01-03"
  tab.type("First day away", "2026-12-30")
  tab.click("Save")
  expect entries(tab)
    == ["Work on Mondays", "Work on Fridays", "Trip from Dec 30, 2026 to Jan 3, 2027"]
}

test "entries go with Start over, and return with its Undo" {
  tab = example("Amara")
  add_trip(tab, "03-29", "03-29")
  add_workday(tab, "Monday")
  tab.click("Start over")
  tab.click("Start")
  expect entries(tab) == []
  tab.click("Undo")
  expect entries(tab) == ["Work on Mondays", "Trip on Mar 29, 2027"]
}

test "a correction keeps what another tab has done since it was begun" {
  first = example("Amara")
  add_trip(first, "03-29", "03-29")
  first.click("Change: Trip on Mar 29, 2027")
  first.type("Last day away", "2027-03-30")
  second = open_tab("/")
  add_workday(second, "Monday")
  second.click("Remove: Trip on Mar 29, 2027")
  first.click("Save")
  expect entries(second) == ["Work on Mondays", "Trip from Mar 29 to Mar 30, 2027"]
}

test "the plan points her to her days off" {
  tab = example("Amara")
  tab.click("Put your days off in your folder")
  expect tab.is_focused(css(".days-off"))
}

test "a key that's pressed in the dialog doesn't answer the question behind it" {
  tab = begin()
  tab.click("Add a workday")
  tab.press_in(each("Day of the week", "Cancel"), "n")
  tab.click("Cancel")
  expect tab.is_visible("Question 1 of 18 at most") and tab.is_focused("Add a workday")
}
