import test_tabs { css }
import ../visitor {
  add_trip, add_workday, answer_all, begin, calendar_lines, headline, newcomer, number_of, renewing,
  rule_out, newcomer_in_may,
}

with test_tabs

// The dates were worked out by hand from the rule book. The residence card needs a lease, which
// needs a guarantee. The bank takes the tax number as a second identity, and the first medical
// certificate has expired by the time the Health Fund can see her.
test "a newcomer's errands are listed under their days" {
  tab = newcomer()
  expect tab.texts(css(".summary"))
    == ["10 errands, ending 28 days after you start on Mon, Mar 1. No other order is quicker."]
  expect tab.texts(css(".day h3, .step h4")) == [
    "Mon, Mar 1", "1. Have photos taken", "2. Ask for an employer's guarantee",
    "3. Have a medical exam",
    "Wed, Mar 3", "4. Rent a home on a guarantee",
    "Tue, Mar 9", "5. Apply for a tax number", "6. Apply for a residence card",
    "Mon, Mar 15", "7. Have a medical exam", "8. Open a bank account",
    "Wed, Mar 24", "9. Join the Health Fund",
    "Mon, Mar 29", "10. Finish the file",
  ]
}

test "each errand says what it gets, and how long it can wait" {
  tab = newcomer()
  expect tab.texts(css(".outcome"))[1..5] == [
    "Employer's guarantee, ready on Wed, Mar 3 and valid through Mar 23, 2027",
    "Medical certificate, ready on Wed, Mar 3 and valid through Mar 12, 2027",
    "Lease, ready on Tue, Mar 9 and valid through Mar 7, 2028",
    "Tax number, ready on Mon, Mar 15",
  ]
  tight = "Keep to this day"
  expect tab.texts(css(".room")) == [
    "Can wait until Tue, Mar 9",
    tight,
    "Can wait until Thu, Mar 4",
    tight,
    tight,
    "Can wait until Thu, Mar 11",
    "Can wait until Mon, Mar 22",
    "Can wait until Fri, Mar 19",
    tight,
  ]
  expect tab.texts(css(".step .note"))
    == ["Don't go sooner, or it will expire before you show it on Wed, Mar 24."]
  expect tab.texts(css(".step:has(.note) h4")) == ["7. Have a medical exam"]
}

// She's never asked about a driving license, since the tax number does as well.
test "a bank account is opened as soon as she has its papers, with no warning that it will expire" {
  tab = begin()
  answer_all(
    tab,
    [("a work contract", ""), ("a passport", "2031-03-01"), ("a host's letter", "2027-03-30")],
    coming: [
      ("a residence card", "2027-03-10", "2028-03-08"),
      ("a health card", "2027-03-15", "2028-03-13"),
    ],
  )
  expect headline(tab) == "Monday, March 15, 2027"
  expect tab.texts(css(".day h3, .step h4")) == [
    "Mon, Mar 1", "1. Register an address",
    "Wed, Mar 3", "2. Apply for a tax number",
    "Tue, Mar 9", "3. Open a bank account",
    "Mon, Mar 15", "4. Finish the file",
  ]
  expect tab.texts(css(".room"))[2] == "Can wait until Wed, Mar 10"
  expect tab.texts(css(".step .note")) == []
}

test "the desk is shown a separate paper for each proof" {
  tab = newcomer()
  expect tab.texts(css(".last .proofs small"))
    == ["Identity", "Right to work", "Employment", "Account", "Address", "Tax", "Insurance"]
  expect tab.texts(css(".last .proofs span")) == [
    "Passport",
    "Residence card (errand 6)",
    "Work contract",
    "Bank account (errand 8)",
    "Lease (errand 4)",
    "Tax number (errand 5)",
    "Health card (errand 9)",
  ]
}

// The bank usually gets a driving license as the second identity, but she has none.
test "a card and its calendar event name the paper that she'll have, and not the usual one" {
  tab = newcomer()
  expect tab.texts(css(".day:nth-of-type(4) .step:last-child .proofs span"))
    == ["Passport", "Tax number (errand 5)", "Lease (errand 4)"]
  expect calendar_lines(tab).any(
    line => line.starts_with(
      `DESCRIPTION:Bring: Passport (Identity)\nBring: Tax number (Second identity)\nBring: Lease (Address)\nGet: Bank account`
    )
  )
}

// The Migration Bureau opens on Tuesday the 9th and Thursday the 11th.
test "an errand can't wait beyond the last day that she typed for a paper that it brings" {
  expires = each("2027-03-10", "2027-03-11")
  tab = newcomer(visa_expires: expires)
  expect tab.texts(css(".room"))[number_of(tab, "Apply for a residence card") - 1]
    == if expires == "2027-03-10" { "Keep to this day" } else { "Can wait until Thu, Mar 11" }
}

test "each card names the passport that she'll have, and none brings one in the gap" {
  tab = renewing("2027-03-31", "2027-03-10", arrives: "2027-03-22")
  expect headline(tab) == "Monday, April 5, 2027"
  first = "Passport (valid through Mar 10, 2027)"
  second = "Passport (valid through Mar 1, 2037)"
  days = tab.texts(css(".day h3"))
  expect tab.texts(css(".day h3, .proofs span"))
      .filter(it => days.has(it) or it.starts_with("Passport"))
    == [
      "Mon, Mar 1", first, first,
      "Wed, Mar 3", first,
      "Tue, Mar 9", first, first,
      "Mon, Mar 22", second,
      "Tue, Mar 23", second,
      "Wed, Mar 31",
      "Mon, Apr 5", second,
    ]
}

// The new passport comes on the day of the exam. Naming it would let the exam wait four days more,
// but then she couldn't put off applying for it.
test "a card names the passport that she holds before one from an errand, though it runs out first" {
  tab = newcomer(passport_expires: "2027-03-27")
  rule_out(tab, "Open a bank account")
  expect headline(tab) == "Monday, April 5, 2027"
  expect tab.texts(css(".room"))[number_of(tab, "Apply for a new passport") - 1]
    == "Can wait until Mon, Mar 15"
  expect tab.texts(css(".outcome")).any(it => it.starts_with("Passport, ready on Mon, Mar 22"))

  at = tab.texts(css(".day h3")).find("Mon, Mar 22") else panic("she has an errand that day")
  expect tab.texts(css(".day:nth-of-type({at + 1}) :is(h4, .room, .proofs span)"))
    == ["9. Have a medical exam", "Can wait until Thu, Mar 25", "Passport"]
}

// The Migration Bureau opens on Tuesday, and she may have gone last Thursday with the old one.
test "an errand can be marked from its card though the copy on it is still on its way" {
  tab = renewing("2027-03-07", "2027-03-10", arrives: "2027-03-02")
  number = number_of(tab, "Extend the entry visa")
  expect tab.texts(css(".step"))[number - 1].contains("Passport (valid through Mar 1, 2037)")
  expect tab.is_visible("I've done this: errand {number}")
}

test "a visa that would run out is extended first" {
  tab = newcomer(visa_expires: "2027-03-08")
  expect tab.is_visible("4. Extend the entry visa") and headline(tab) == "Monday, March 29, 2027"
}

test "a visa that lasts to the very day it's shown isn't extended" {
  tab = newcomer(visa_expires: "2027-03-09")
  expect tab.count(css(".step")) == 10 and tab.is_visible("6. Apply for a residence card")
}

test "with everything in hand, she waits only for the desk to open" {
  tab = begin(first_day: "2027-03-06")
  later = "2028-01-01"
  answer_all(tab, [
    ("a passport", later),
    ("a residence card", later),
    ("a work contract", ""),
    ("a bank account", ""),
    ("a lease", later),
    ("a tax number", ""),
    ("a health card", later),
  ])
  expect headline(tab) == "Monday, March 8, 2027"
  expect tab.texts(css(".step h4")) == ["1. Finish the file"]
}

test "the file isn't finished on a holiday" {
  expect headline(newcomer_in_may()) == "Tuesday, June 15, 2027"
}

// The guesthouse slip comes on March 4, and the provisional address on Sunday the 14th. The
// Migration Bureau next opens on Tuesday the 16th, and takes 14 days over the residence card.
test "an errand that she can't do is replaced by another way, until she allows it again" {
  tab = newcomer()
  rule_out(tab, "Ask for an employer's guarantee")
  expect headline(tab) == "Tuesday, March 30, 2027" and tab.is_focused(css("h1"))
  expect tab.has_text(css(".errands"), "Register a provisional address")
  expect not tab.has_text(css(".errands"), "guarantee")
  tab.click("Allow: Ask for an employer's guarantee")
  expect headline(tab) == "Monday, March 29, 2027" and tab.has_text(css(".errands"), "guarantee")
}

// The post office takes the bank's place, on the same day and with the same number.
test "a double click doesn't rule out the errand that replaces the first" {
  tab = begin()
  later = "2028-01-01"
  answer_all(tab, [
    ("a passport", later),
    ("a residence card", later),
    ("a work contract", ""),
    ("a lease", later),
    ("a tax number", ""),
    ("a health card", later),
  ])
  tab.click("Change employer's guarantee")
  tab.click("Yes")
  tab.click("A month")
  tab.click("Save")
  tab.resize(1280, 1400)
  tab.double_click("I can't do this: errand 1")
  expect tab.texts(css(".step h4")) == ["1. Open a postal bank account", "2. Finish the file"]
}

test "the calendar file has an event on the day of each errand" {
  lines = calendar_lines(newcomer())
  expect lines.has("DTSTAMP:20270301T090000Z")
  expect lines.filter_map(line => line.strip_prefix("DTSTART;VALUE=DATE:202703"))
    == ["01", "01", "01", "03", "09", "09", "15", "15", "24", "29"]
  expect lines.last_where(line => line.starts_with("DTEND")) == "DTEND;VALUE=DATE:20270330"
  expect lines.has(
    `DESCRIPTION:Bring: Passport (Identity)\nGet: Medical certificate\, ready on Wed\, Mar 3 and valid through Mar 12\, 2027`
  )
}

test "a printout has the errands, without the buttons or the folder" {
  tab = newcomer()
  expect tab.is_visible("Your folder") and tab.is_visible("Print")
  tab.set_printing(true)
  expect tab.is_visible("10. Finish the file")
  expect not tab.is_visible("Your folder") and not tab.is_visible("Print")
}

test "a printout lists her entries, even those that cost nothing" {
  tab = newcomer()
  add_trip(tab, "03-27", "03-28")
  add_workday(tab, "Monday")
  expect not tab.is_visible(css(".printed"))
  tab.set_printing(true)
  expect tab.is_visible(css(".printed"))
  expect tab.texts(css(".printed li")) == ["Work on Mondays", "Trip from Mar 27 to Mar 28, 2027"]
}
