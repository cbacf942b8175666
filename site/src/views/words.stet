// How days, lists and papers are put into words.
import locale
import time
import ../rules/days { Day, Holiday, Weekday, date_of, weekday }
import ../rules/days_off { DayOff }
import ../rules/papers { Paper }
import ../rules/ways { Holding, Office, Way }

pub fn month_and_day(day: Day) -> Text { locale.date(date_of(day), :month_and_day) }

// As in "Mon, Mar 1".
pub fn short_day(day: Day) -> Text { "{weekday(day).short}, {month_and_day(day)}" }

// As in "Mar 1, 2027", for a day that may be years off.
pub fn day_with_year(day: Day) -> Text { locale.date(date_of(day), :medium) }

pub fn full_day(day: Day) -> Text { locale.date(date_of(day), :full) }

// As in "June 14".
pub fn holiday_name(holiday: Holiday) -> Text {
  date = time.Date.of(2000, holiday.month, holiday.day) else panic("a leap year has every date")
  "{locale.date(date, :month)} {holiday.day}"
}

// As in "Trip from Mar 8 to Mar 12, 2027" or "Work on Mondays".
pub fn day_off_name(entry: DayOff) -> Text {
  match entry {
    :workday(day) => "Work on {day.title}s"
    :trip(trip) => {
      (first, last) = (trip.first.day_number(), trip.last.day_number())
      if first == last { return "Trip on {day_with_year(first)}" }
      from = if trip.first.year == trip.last.year {
        month_and_day(first)
      } else {
        day_with_year(first)
      }

      "Trip from {from} to {day_with_year(last)}"
    }
  }
}

// Of the paper that she gets by taking `way` on `day`.
pub fn validity(way: Way, day: Day) -> Text {
  holding = way.issue(day)
  ready = if way.is_instant() {
    "handed over on the spot"
  } else {
    "ready on {short_day(holding.from)}"
  }

  until = holding.until else return ready
  "{ready} and valid through {day_with_year(until)}"
}

pub const go_first = "Do this first, since you show it later the same day."

// Tells one of her copies from another. It's none if she has no other, or if they don't expire.
pub fn which_copy(it: Holding, held: [Holding]) -> Text? {
  if held.count(other => other.paper == it.paper) < 2 { return none }
  "valid through {day_with_year(try it.until)}"
}

// Three or more days in a row are written as a range.
pub fn opening_days(office: Office) -> Text {
  days = office.open_on
  if days == Weekday.all { return "every day" }
  if days.size >= 3 and Int(days[days.size - 1]) - Int(days[0]) == days.size - 1 {
    return "{days[0].short}–{days[days.size - 1].short}"
  }

  listed(days.map(day => day.short), "and")
}

expect opening_days(Office { name: "", open_on: [:tuesday, :wednesday, :thursday] }) == "Tue–Thu"

expect opening_days(Office { name: "", open_on: [:monday, :wednesday, :friday] })
  == "Mon, Wed and Fri"

// The sentences are in English whatever the browser's language is, so their lists are too.
pub fn listed(items: [Text], last_word: Str) -> Text {
  if items.size <= 1 { return items.join("") }
  "{items[..items.size - 1].join(", ")} {last_word} {items[items.size - 1]}"
}

pub fn any_of(papers: [Paper]) -> Text { listed(papers.map(paper => paper.with_article()), "or") }

expect any_of([:lease]) == "a lease"
expect any_of([:lease, :visa, :payslip]) == "a lease, an entry visa or a payslip"

pub fn circle_in_words(circle: [Paper]) -> Text {
  needed = (circle[1..] + circle[..1]).map(paper => paper.with_article())
  "To get {circle[0].with_article()} you need {needed.join(", which needs ")}."
}

// Helps her to recognize a paper that she's asked about.
pub table description(paper: Paper) -> Str {
  :passport            => "The one that your own country issued."
  :visa                => "The sticker in your passport that let you into Rondavia."
  :contract            => "The original, signed by you and by your new employer."
  :birth_certificate   => "The original from home. A photocopy won't do."
  :driving_license     => "One from any country will do, if it has your photo on it."
  :translation         => "Your birth certificate in Rondavian, with the translator's seal."
  :photos              => "Four recent portraits against a gray wall, without a smile."
  :guarantee           => "A letter in which your employer vouches for your rent and your debts."
  :lodging_slip        => "The stamped slip that a guesthouse gets from the police for each guest."
  :host_letter         => "A signed letter from a friend or a relative who's putting you up."
  :medical             => "From a Rondavian clinic. It's only good for ten days."
  :bank_account        => "One in Rondavia, with the letter that confirms it."
  :lease               => "A rental agreement in your name, for a home in Rondavia."
  :payslip             => "A recent one, from a Rondavian employer."
  :address_certificate => "The town hall's record of where you live."
  :tax_number          => "Eleven digits on a green card, from the Revenue Office."
  :insurance           => "The card that shows you belong to the Health Fund."
  :residence_card      => "The plastic card that lets you live and work in Rondavia."
  :file                => "All that the onboarding desk needs."
}
