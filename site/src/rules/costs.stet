// What her days off cost her. It plans again with none of them, and then without each in turn.
import ./advice { advice_for, beats, date_for, day_off_never_helps, is_her_date }
import ./answers { Answers }
import ./days { Day }
import ./days_off { DayOff }
import ./errands { Situation }
import ./interview { could_be }
import ./knots { Knot }
import ./papers { Paper }
import ./survey { cannot_finish_before }
import ./ways { Way }

// Without just this entry, she'd finish on `date`.
pub data Culprit { entry: DayOff, date: Day }

// `date` is the one that she'd have with no entries at all.
pub data Cost { date: Day, culprits: List<Culprit> }

// Whether `fewer` says just what `told` does, but for this one entry.
spec fn lacks_only(fewer: Answers, told: Answers, entry: DayOff) -> Bool {
  fewer == Answers { ..told, days_off: fewer.days_off } and every other: DayOff {
    fewer.days_off.has(other) == (other != entry and told.days_off.has(other))
  }
}

spec fn is_date_without(told: Answers, ways: [Way], today: Day, entry: DayOff, date: Day) -> Bool {
  opaque

  any fewer: Answers {
    lacks_only(fewer, told, entry) and is_her_date(fewer, ways, today, date)
  }
}

// This is none unless she'd do better with no entries: sooner, or with a date where she has none.
pub fn cost_of_days_off(told: Answers, ways: [Way], today: Day) -> Cost? {
  claim every hers: Day? {
    every free: Day? {
      if is_her_date(told, ways, today, hers)
          and is_her_date(Answers { ..told, days_off: [] }, ways, today, free) {
        result?.date == if beats(free, hers) { free } else { none }
      }
    }
  }

  // An entry is named just when removing it alone would win back days, or her date.
  claim every hers: Day? {
    if is_her_date(told, ways, today, hers) {
      every it: Culprit {
        (result is some(cost) and cost.culprits.has(it))
          == (told.days_off.has(it.entry)
            and is_date_without(told, ways, today, it.entry, it.date)
            and beats(it.date, hers))
      }
    }
  }

  if told.days_off.is_empty() { return none }
  hers = date_for(told, ways, today)
  free = date_for(Answers { ..told, days_off: [] }, ways, today)
  date = try if_better(free, hers)
  var culprits = List<Culprit>()
  for at, entry in told.days_off {
    // Of the entries so far, just those that would win something back are named.
    invariant every it: Culprit {
      culprits.has(it)
        == (told.days_off[..at].has(it.entry)
          and is_date_without(told, ways, today, it.entry, it.date)
          and beats(it.date, hers))
    }

    better = if_better(date_without(told, ways, today, entry), hers) else continue
    culprits.push(Culprit { entry, date: better })
  }

  Cost { date, culprits }
}

fn if_better(date: Day?, than: Day?) -> Day? {
  if than is some(day) and day <= try date { none } else { date }
}

fn date_without(told: Answers, ways: [Way], today: Day, entry: DayOff) -> Day? {
  claim every date: Day {
    is_date_without(told, ways, today, entry, date) == (result == date)
  }

  var fewer = copy told
  fewer.remove_day_off(entry)
  found = date_for(fewer, ways, today)

  // The order of her other entries makes no difference.
  prove every same: Answers {
    if lacks_only(same, told, entry) {
      every date: Day {
        if is_her_date(same, ways, today, date) { found == date }
      }
    }
  } by {
    day_off_never_helps(same, fewer, ways, today)
    day_off_never_helps(fewer, same, ways, today)
  }

  found
}

// Whether she'd be asked another question if she had no entries. If so, they may be why she's stuck
// even where they aren't blamed, since blame counts an unasked paper as not held.
pub fn days_off_may_be_why(told: Answers, ways: [Way], today: Day) -> Bool {
  spec free = Answers { ..told, days_off: [] }
  claim if advice_for(free, ways, today) returns advice {
    result == (not told.days_off.is_empty() and advice is :ask(_))
  }

  // They're only cleared if, with no entries, no paper that she wasn't asked about would get her a
  // date that she doesn't have already.
  claim if not result and not told.days_off.is_empty() and is_her_date(free, ways, today, none) {
    if free.situation(ways, today) returns known {
      every actual: Situation {
        if could_be(actual, known, told.unasked()) {
          cannot_finish_before(actual, known.start + 365)
        }
      }
    }
  }

  not told.days_off.is_empty()
    and advice_for(Answers { ..told, days_off: [] }, ways, today) is :ask(_)
}

// A workday can turn a circle into a dead end, and then looks to be all that stops her. So any
// knots that she'd have with no entries come first, and then those of `hers` that aren't part of
// one.
pub fn knots_to_show(told: Answers, ways: [Way], today: Day, hers: [Knot]) -> List<Knot> {
  // No paper that stops her is left out.
  claim every knot in hers {
    any shown in result {
      every paper: Paper {
        if knot.blames(paper) { shown.blames(paper) }
      }
    }
  }

  if told.days_off.is_empty() { return hers }
  :stuck(_, lasting) = advice_for(Answers { ..told, days_off: [] }, ways, today) else return hers
  lasting + hers.filter(knot => not lasting.any(other => is_part_of(knot, other)))
}

fn is_part_of(knot: Knot, other: Knot) -> Bool {
  claim result == every paper: Paper {
    if knot.blames(paper) { other.blames(paper) }
  }

  blamed = other.papers()
  knot.papers().all(paper => blamed.has(paper))
}
