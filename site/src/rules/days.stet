import json { Json }
import time

// A day is counted from January 1, 1970, so that waiting is plain addition.
pub type Day = Int

pub table Weekday | short: Str | title: Str {
  monday          | "Mon"      | "Monday"
  tuesday         | "Tue"      | "Tuesday"
  wednesday       | "Wed"      | "Wednesday"
  thursday        | "Thu"      | "Thursday"
  friday          | "Fri"      | "Friday"
  saturday        | "Sat"      | "Saturday"
  sunday          | "Sun"      | "Sunday"
}

pub Weekday is Json

pub fn weekday(day: Day) -> Weekday {
  claim every date: time.Date {
    if date.day_number() == day { Int(result) + 1 == date.weekday() }
  }

  // Day 0 was a Thursday.
  Weekday.all[(day.floor_mod(7) + 3) % 7]
}

pub fn date_of(day: Day) -> time.Date {
  claim result.day_number() == day

  time.Date.from_day_number(day)
}

// It comes on the same date every year, even if that's on a weekend.
pub data Holiday { month: time.Month, day: Int }

pub fn Holiday.falls_on(self, day: Day) -> Bool {
  claim every date: time.Date {
    if date.day_number() == day { result == (date.month == @month and date.day == @day) }
  }

  // A day beyond the calendar has no date.
  date = date_of(time.DayNumber.of(day) else return false)
  date.month == @month and date.day == @day
}

test "weekdays agree with the calendar" (date: time.Date) {
  expect Int(weekday(date.day_number())) + 1 == date.weekday()
}
