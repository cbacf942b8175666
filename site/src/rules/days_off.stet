// The days on which she can't go to an office, though it's open.
import json { Json }
import ./answers { Date }
import ./days { Day, Weekday, weekday }
import ./ways { Office }

// Both ends are included.
pub data Trip { first: Date, last: Date } where first <= last

// One entry in her folder. A workday holds every week.
pub type DayOff = trip(Trip) | workday(Weekday)

pub Trip is Json
pub DayOff is Json

pub fn DayOff.falls_on(self, day: Day) -> Bool {
  match self {
    :trip(trip) => trip.first.day_number() <= day <= trip.last.day_number()
    :workday(worked) => worked == weekday(day)
  }
}

// Workdays come first, and then trips by their dates.
pub fn DayOff.order(self) -> (Bool, Int, Int) {
  match self {
    :workday(worked) => (false, Int(worked), 0)
    :trip(trip) => (true, trip.first.day_number(), trip.last.day_number())
  }
}

pub fn DayOff.keeps_her_from(self, office: Office, day: Day) -> Bool {
  claim result == match self {
    :trip(trip) => trip.first.day_number() <= day and day <= trip.last.day_number()
    :workday(worked) => weekday(day) == worked and not office.is_at_work
  }

  @falls_on(day) and (self is :trip(_) or not office.is_at_work)
}

// Unlike a trip, this never ends, so the office is of no use to her.
pub fn is_open_only_on_workdays(office: Office, days_off: [DayOff]) -> Bool {
  claim if result {
    every day: Day {
      not office.is_open(day) or any entry in days_off { entry.keeps_her_from(office, day) }
    }
  }

  not office.is_at_work and office.open_on.all(day => days_off.has(:workday(day)))
}
