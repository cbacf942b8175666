import test_tabs { css, open_tab, role, wait }
import ../rules/answers { Answers, Reply }
import ../visitor { begin, come_back, headline, in_days, mark_done, newcomer, say_on_its_way }

with test_tabs

test "the folder lists what she holds, with its dates" {
  tab = newcomer(visa_expires: "2027-04-02")
  expect tab.texts(css(".held b")) == ["Passport", "Work contract", "Entry visa"]
  expect tab.texts(css(".held small"))
    == ["Valid through Jan 1, 2031", "Doesn't expire", "Valid through Apr 2, 2027"]
  expect tab.count(css(".tags button")) == 15
}

test "the folder shows both copies of a paper, and how each stands today" {
  passport = Reply {
    paper: :passport,
    dates: Dates { expires: in_days(0) },
    renewal: Dates { arrives: in_days(1), expires: in_days(365) },
  }

  tab = come_back(Answers { first_day: in_days(0), replies: [passport] })
  expect tab.texts(css(".held small"))
    == ["Valid through Mar 1, 2027", "New one: Arrives on Mar 2, 2027"]
  wait(24h)
  expect tab.texts(css(".held small"))
    == ["Ran out on Mar 1, 2027", "New one: Valid through Feb 29, 2028"]
}

// With a lease on March 1, the tax number comes on the 7th, the account on the 13th, and the health
// card on Sunday the 21st.
test "changing an answer changes the plan" {
  tab = newcomer()
  tab.click("Change lease")
  tab.click("Yes")
  tab.click("A year or more")
  tab.click("Save")
  expect headline(tab) == "Monday, March 22, 2027" and tab.count(css("dialog")) == 0
}

test "a change that's canceled half way is forgotten" {
  tab = newcomer()
  tab.click("Change entry visa")
  tab.click("Yes")
  expect tab.value("Valid through") == "2027-05-30"
  tab.type("Valid through", "2027-03-01")
  tab.click("Cancel")
  expect tab.is_visible("Valid through May 30, 2027") and headline(tab) == "Monday, March 29, 2027"
}

test "a paper that's on its way isn't used before it arrives" {
  tab = newcomer()
  tab.click("Change health card")
  say_on_its_way(tab, "2027-03-26", "2028-03-25")
  expect tab.is_visible("Arrives on Mar 26, 2027") and headline(tab) == "Friday, March 26, 2027"
}

test "a new first day moves the plan once it's set" {
  tab = newcomer()
  tab.type("First day", "2027-03-08")
  expect headline(tab) == "Monday, March 29, 2027"
  tab.click("Set")
  expect headline(tab) == "Monday, April 5, 2027"
}

test "a first day in the past gives no errand in the past" {
  tab = newcomer()
  tab.type("First day", "2027-02-01")
  tab.click("Set")
  expect tab.is_visible(
    "That day has passed, so errands start from today. Mark any that you've done."
  )
  expect tab.texts(css(".day h3"))[0] == "Mon, Mar 1"
}

test "a tab that's left open overnight plans from the new day" {
  tab = newcomer()
  wait(24h)
  expect tab.texts(css(".day h3"))[0] == "Tue, Mar 2"
}

test "starting over can be undone" {
  tab = newcomer()
  tab.click("Start over")
  expect headline(tab) == "You need papers to get papers."
  tab.click("Undo")
  expect headline(tab) == "Monday, March 29, 2027"
}

test "two tabs fill in the same folder" {
  first = begin()
  second = open_tab("/")
  first.click("No")
  second.click("No")
  expect first.texts(css(".tags button"))[..2] == ["Passport", "Residence card"]
  expect headline(first) == headline(second)
}

test "the answer that's taken back is the one that she changed last" {
  tab = begin()
  tab.click("No")
  tab.click("No")
  tab.click("Change passport")
  tab.click(css("dialog button[aria-label=Yes]"))
  tab.click("A year or more")
  tab.click("Save")
  tab.click("Take back my last answer")
  expect headline(tab) == "Do you have a passport?"
  expect tab.texts(css(".tags button")) == ["Residence card"]
}

test "a paper that comes early can be changed from on its way to in hand" {
  tab = newcomer()
  tab.click("Change lease")
  say_on_its_way(tab, "2027-03-08", "2028-03-07")
  expect tab.is_visible("Arrives on Mar 8, 2027") and tab.texts(css(".name"))[0].ends_with("Lease")
  tab.click("Change lease")
  tab.click("Yes")
  tab.click("Save")
  expect headline(tab) == "Monday, March 22, 2027"
}

test "a paper is valid through its last day, and has run out the day after" {
  tab = newcomer(visa_expires: "2027-03-01")
  expect tab.is_visible("Valid through Mar 1, 2027")
  wait(24h)
  expect tab.is_visible("Ran out on Mar 1, 2027")
  expect tab.texts(css(".lapsed")) == ["Yours ran out on Mar 1, 2027."]
}

test "a double click on Undo takes back one errand" {
  tab = newcomer()
  mark_done(tab, "Have photos taken", "2027-03-01")
  mark_done(tab, "Have a medical exam", "2027-03-01")
  tab.double_click("Undo: Have photos taken, 2027-03-01")
  expect tab.count(css(".visit")) == 1 and tab.is_visible("Undo: Have a medical exam, 2027-03-01")
  wait(1s)
  tab.press_in("Undo: Have a medical exam, 2027-03-01", "enter")
  expect tab.count(css(".visit")) == 0 and tab.is_focused(css(".folder"))
}

test "undoing a fresh start doesn't erase what she has since answered in another tab" {
  first = newcomer()
  first.click("Start over")
  expect first.is_visible("Undo")
  second = begin(first_day: "2027-04-05")
  second.click("No")
  if first.is_visible("Undo") { first.click("Undo") }
  expect second.value("First day") == "2027-04-05"
  expect second.texts(css(".tags button")) == ["Passport"]
}

type Move = start_over | answer | undo

test "in two tabs, Undo is offered just while nothing has been saved from the other" (
  moves: [(Bool, Move); 6],
) {
  tabs = [come_back(Answers { first_day: in_days(0) }), open_tab("/")]

  // What each tab's Undo buttons would bring back, oldest first.
  var cleared: List<List<Text?>> = [[], []]
  for (is_first, move) in moves {
    at = if is_first { 0 } else { 1 }
    tab = tabs[at]
    match move {
      :answer => tab.click(if tab.is_visible("No") { "No" } else { "Start" })
      :start_over => {
        if not tab.is_visible("Start over") { continue }
        cleared[at].push(tab.stored(:local, "answers"))
        tab.click("Start over")
      }
      :undo => {
        before = cleared[at].pop() else continue
        tab.press("F8")
        tab.press("enter")
        expect tab.stored(:local, "answers") == before
      }
    }

    cleared[1 - at].clear()
    expect tabs.map(it => it.count(role(:button, "Undo"))) == cleared.map(list => list.size)
  }
}
