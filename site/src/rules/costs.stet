// What her days off cost her. It plans again with none of them, and then without each in turn.
import ./advice { date_for }
import ./answers { Answers }
import ./days { Day }
import ./days_off { DayOff }
import ./ways { Way }

// Without just this entry, she'd finish on `date`.
pub data Culprit { entry: DayOff, date: Day }

// `date` is the one that she'd have with no entries at all.
pub data Cost { date: Day, culprits: List<Culprit> }

// This is none unless she'd do better with no entries: sooner, or with a date where she has none.
pub fn cost_of_days_off(told: Answers, ways: [Way], today: Day) -> Cost? {
  if told.days_off.is_empty() { return none }
  hers = date_for(told, ways, today)
  date = try date_before(hers, Answers { ..told, days_off: [] }, ways, today)
  var culprits = List<Culprit>()
  for entry in told.days_off {
    var fewer = copy told
    fewer.remove_day_off(entry)
    culprits.push(Culprit { entry, date: date_before(hers, fewer, ways, today) else continue })
  }

  Cost { date, culprits }
}

// The date that these answers get, if it's better than `hers`.
fn date_before(hers: Day?, told: Answers, ways: [Way], today: Day) -> Day? {
  date = try date_for(told, ways, today)
  if hers is some(day) and day <= date { none } else { date }
}
