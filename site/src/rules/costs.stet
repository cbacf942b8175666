// What her days off cost her. It plans again with none of them, and then without each in turn.
import ./advice { beats, date_for, day_off_never_helps, is_her_date }
import ./answers { Answers }
import ./days { Day }
import ./days_off { DayOff }
import ./ways { Way }

// Without just this entry, she'd finish on `date`.
pub data Culprit { entry: DayOff, date: Day }

// `date` is the one that she'd have with no entries at all.
pub data Cost { date: Day, culprits: List<Culprit> }

// Whether `fewer` says just what `told` does, but for this one entry.
spec fn lacks_only(fewer: Answers, told: Answers, entry: DayOff) -> Bool {
  fewer == Answers { ..told, days_off: fewer.days_off } and every other: DayOff {
    fewer.days_off.has(other) == (other != entry and told.days_off.has(other))
  }
}

spec fn is_date_without(told: Answers, ways: [Way], today: Day, entry: DayOff, date: Day) -> Bool {
  opaque

  any fewer: Answers {
    lacks_only(fewer, told, entry) and is_her_date(fewer, ways, today, date)
  }
}

// This is none unless she'd do better with no entries: sooner, or with a date where she has none.
pub fn cost_of_days_off(told: Answers, ways: [Way], today: Day) -> Cost? {
  claim every hers: Day? {
    every free: Day? {
      if is_her_date(told, ways, today, hers)
          and is_her_date(Answers { ..told, days_off: [] }, ways, today, free) {
        result?.date == if beats(free, hers) { free } else { none }
      }
    }
  }

  // An entry is named just when removing it alone would win back days, or her date.
  claim every hers: Day? {
    if is_her_date(told, ways, today, hers) {
      every it: Culprit {
        (result is some(cost) and cost.culprits.has(it))
          == (told.days_off.has(it.entry)
            and is_date_without(told, ways, today, it.entry, it.date)
            and beats(it.date, hers))
      }
    }
  }

  if told.days_off.is_empty() { return none }
  hers = date_for(told, ways, today)
  free = date_for(told.without_days_off(), ways, today)
  date = try if_better(free, hers)
  var culprits = List<Culprit>()
  for at, entry in told.days_off {
    // Of the entries so far, just those that would win something back are named.
    invariant every it: Culprit {
      culprits.has(it)
        == (told.days_off[..at].has(it.entry)
          and is_date_without(told, ways, today, it.entry, it.date)
          and beats(it.date, hers))
    }

    better = if_better(date_without(told, ways, today, entry), hers) else continue
    culprits.push(Culprit { entry, date: better })
  }

  Cost { date, culprits }
}

fn if_better(date: Day?, than: Day?) -> Day? {
  if than is some(day) and day <= try date { none } else { date }
}

fn date_without(told: Answers, ways: [Way], today: Day, entry: DayOff) -> Day? {
  claim every date: Day {
    is_date_without(told, ways, today, entry, date) == (result == date)
  }

  var fewer = copy told
  fewer.remove_day_off(entry)
  found = date_for(fewer, ways, today)

  // The order of her other entries makes no difference.
  prove every same: Answers {
    if lacks_only(same, told, entry) {
      every date: Day {
        if is_her_date(same, ways, today, date) { found == date }
      }
    }
  } by {
    day_off_never_helps(same, fewer, ways, today)
    day_off_never_helps(fewer, same, ways, today)
  }

  found
}
