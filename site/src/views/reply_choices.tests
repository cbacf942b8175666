import test_tabs { css }
import ../rules/answers { Answers, Dates, Reply, Visit }
import ../visitor {
  answer_all, begin, come_back, dates_in_form, headline, in_days, newcomer, passports, renewing,
  save_arrival, say_on_its_way,
}
import ./pasts { days_with_a_visa, open_choices, pasts_with_one_copy, with_an_extension }

with test_tabs

test "a new passport on its way doesn't take the place of the one in her hand" {
  tab = newcomer(passport_expires: "2027-03-10", visa_expires: "2027-03-07")
  expect headline(tab) == "Monday, April 5, 2027" and tab.has_text(css(".errands"), "new passport")
  tab.click("Change passport")
  say_on_its_way(tab, "2027-03-15", "2037-03-01")
  answer_all(tab, [])
  expect headline(tab) == "Monday, March 29, 2027"
  expect not tab.has_text(css(".errands"), "new passport")
}

test "she can give both copies in the interview, and they're still there after a reload" {
  tab = renewing("2027-03-07", "2027-03-10", arrives: "2027-03-15")
  for _ in 0..2 {
    expect headline(tab) == "Monday, March 29, 2027"
    expect not tab.has_text(css(".errands"), "new passport")
    expect passports(tab) == ["Valid through Mar 10, 2027", "New one: Arrives on Mar 15, 2027"]
    tab.reload()
  }
}

test "she can begin with the copy on its way, and each copy's time runs from its own day" {
  tab = begin()
  tab.click("It's on its way")
  tab.type("Arrives on", "2027-03-15")
  tab.click("A month")
  tab.click("I also have one in hand")
  expect tab.is_focused("In your hand: Valid through") and tab.is_disabled("Save")
  tab.click("In your hand: A week")
  expect tab.value("Valid through") == "2027-04-14"
  tab.click("Save")
  expect passports(tab) == ["Valid through Mar 8, 2027", "New one: Arrives on Mar 15, 2027"]
}

test "she can correct either copy, or remove it, without typing the other again" {
  choice = each("Yes", "It's on its way")
  tab = renewing("2027-03-07", "2027-03-10", arrives: "2027-03-15")
  tab.click("Change passport")
  tab.click(choice)
  tab.type("In your hand: Valid through", "2027-03-12")
  tab.click("Save")
  answer_all(tab, [])
  expect passports(tab) == ["Valid through Mar 12, 2027", "New one: Arrives on Mar 15, 2027"]
  expect headline(tab) == "Monday, March 29, 2027"

  tab.click("Change passport")
  tab.click(choice)
  expect tab.value("Valid through") == "2037-03-01"
  is_keeping_the_old = each(true, false)
  tab.click(
    if is_keeping_the_old { "Remove the one on its way" } else { "Remove the one in your hand" }
  )
  expect tab.is_focused(if is_keeping_the_old { "Valid through" } else { "Arrives on" })
  tab.click("Save")
  answer_all(tab, [])
  if is_keeping_the_old {
    expect passports(tab) == ["Valid through Mar 12, 2027"]
    expect headline(tab) == "Monday, April 5, 2027"
  } else {
    expect passports(tab) == ["Arrives on Mar 15, 2027"]
      and tab.is_visible("No date can be promised")
    expect tab.texts(css(".circle"))
      == ["To get an entry visa you need a residence card, which needs an entry visa."]
  }
}

test "No removes both copies" {
  tab = renewing("2027-03-07", "2027-03-10", arrives: "2027-03-15")
  tab.click("Change passport")
  tab.click("No")
  expect passports(tab) == [] and tab.texts(css(".seal")).has("Passport")
}

test "she can add a copy in hand to one on its way, without typing that one again" {
  passport = Reply { paper: :passport, dates: Dates { arrives: in_days(14), expires: in_days(99) } }
  tab = come_back(Answers { first_day: in_days(0), replies: [passport] })
  tab.click("Change passport")
  tab.click(css("dialog [aria-label=Yes]"))
  expect tab.is_visible("This replaces the one that's due on Mar 15, 2027.")
  tab.click("I also have one on its way")
  expect tab.is_focused("In your hand: Valid through") and tab.is_disabled("Save")
  tab.type("In your hand: Valid through", "2027-03-10")
  expect tab.value("Valid through") == "2027-06-08"
  tab.click("Save")
  expect passports(tab) == ["Valid through Mar 10, 2027", "New one: Arrives on Mar 15, 2027"]
}

// An extension takes 5 days, and lasts for 30.
test "the form starts from the copies that last longest, whatever her first day is" {
  tab = come_back(Answers {
    first_day: in_days(each(0, 20)),
    replies: [Reply { paper: :visa, dates: Dates { expires: in_days(17) } }],
    visits: [-13, -6, -11, -4].map(days => Visit { way_id: "visa-extension", date: in_days(days) })
      + [Visit { way_id: "visa", date: in_days(-6) }],
  })

  tab.click("Change entry visa")
  tab.click(css("dialog [aria-label=Yes]"))
  expect dates_in_form(tab) == ["2027-03-29", "2027-03-05", "2027-06-02"]
}

test "a paper that can't expire has one copy, whose day she can correct" {
  (way_id, task, offered) = each(
    ("contract", "Sign the work contract", ""),
    ("tax-number", "Apply for a tax number", "2027-03-07"),
  )
  tab = come_back(Answers { first_day: in_days(0), visits: [Visit { way_id, date: in_days(0) }] })
  tab.click("Change: {task}, 2027-03-01")
  tab.click(css("dialog button", text: "It's on its way"))
  expect tab.value("Arrives on") == offered and not tab.is_visible("I also have one in hand")
  save_arrival(tab, "2027-03-04")
  expect tab.texts(css(".held small")) == ["Arrives on Mar 4, 2027"]
}

test "however the page came to count on a copy, one on its way adds just its own days" {
  set_time_limit(120s)
  days_left = each(-1, 0, 9, 29)
  (first, last) = each((1, 1), (5, 20), (10, 40), (11, 40))
  tab = come_back(with_an_extension(each(pasts_with_one_copy), days_left))
  _ = open_choices(tab, :visa)
  say_on_its_way(tab, "{in_days(first)}", "{in_days(last)}")
  expect days_with_a_visa(tab)
    == List.filled_by(100, day => day).filter(day => day <= days_left or first <= day <= last)
}
