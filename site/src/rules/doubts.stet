// Checks an errand that she marks as done against the rest of what she has told the page.
import ./answers { Answers, Date, Visit }
import ./days { Day }
import ./days_off { DayOff }
import ./papers { Paper }
import ./slots { Slot, can_fill, fills }
import ./ways { Way }

// Why she couldn't have run an errand. She had no paper at all for the `missing` slots, and too few
// to give each of the `crowded` ones its own. `days_off` are the entries that kept her from the
// office.
pub data Doubt {
  is_ruled_out: Bool,
  days_off: List<DayOff>,
  missing: List<Slot>,
  crowded: List<Slot>,
}

// A paper that she has told the page nothing about counts as held.
spec fn may_have_held(told: Answers, ways: [Way], paper: Paper, day: Day) -> Bool {
  told.vouch_for(ways, paper, day)
    or ((every reply in told.replies { reply.paper != paper })
      and every visit in told.visits { visit.way(ways)?.gives != paper })
}

spec fn could_have_run(told: Answers, ways: [Way], way: Way, day: Day) -> Bool {
  not told.ruled_out.has(way.id)
    and (every entry in told.days_off { not entry.keeps_her_from(way.office, day) })
    and any papers: List<Paper> {
      fills(papers, way.slots) and every paper in papers { may_have_held(told, ways, paper, day) }
    }
}

// An errand that her answers rule out is only saved once she has been warned. Her word is final
// then. Returns false if it's refused, which one that's marked already never is.
pub fn mark_done(edit told: Answers, ways: [Way], way: Way, date: Date, is_warned: Bool) -> Bool {
  spec visit = Visit { way_id: way.id, date }
  spec is_taken = is_warned or could_have_run(old told, ways, way, date.day_number())
  claim every kept: Visit {
    told.visits.has(kept) == ((old told.visits).has(kept) or (kept == visit and is_taken))
  }

  claim told == Answers { ..old told, visits: told.visits }
  claim result == told.visits.has(visit)

  marked = Visit { way_id: way.id, date }
  if told.visits.has(marked) { return true }
  if not is_warned and doubt_about(told, ways, way, date.day_number()) is not none { return false }
  told.visits.push(marked)
  true
}

pub fn doubt_about(told: Answers, ways: [Way], way: Way, day: Day) -> Doubt? {
  claim (result is none) == could_have_run(told, ways, way, day)
  claim if result is some(doubt) {
    doubt.is_ruled_out == told.ruled_out.has(way.id) and every slot: Slot {
      doubt.missing.has(slot)
        == (way.slots.has(slot)
          and every paper in slot.accepts { not may_have_held(told, ways, paper, day) })
    }
  }

  claim if result is some(doubt) {
    every entry: DayOff {
      doubt.days_off.has(entry)
        == (told.days_off.has(entry) and entry.keeps_her_from(way.office, day))
    }
  }

  in_hand = papers_on(told, ways, day)
  days_off = told.days_off.filter(entry => entry.keeps_her_from(way.office, day))
  is_ruled_out = told.ruled_out.has(way.id)
  if not is_ruled_out and days_off.is_empty() and can_fill(way.slots, in_hand) { return none }
  Doubt {
    is_ruled_out,
    days_off,
    missing: way.slots.filter(slot => not slot.accepts.any(paper => in_hand.has(paper))),
    crowded: crowded_slots(way.slots, in_hand),
  }
}

fn papers_on(told: Answers, ways: [Way], day: Day) -> List<Paper> {
  claim every paper: Paper { result.has(paper) == may_have_held(told, ways, paper, day) }

  held = told.holdings(ways, day)
  Paper.all.filter(paper => {
    held.any(holding => holding.covers(paper, day))
      or (told.reply_about(paper) is none
        and not told.visits.any(visit => visit.was_for(paper, ways)))
  })
}

// The slots that she has a paper for, but not once as many others as possible have had theirs.
fn crowded_slots(slots: [Slot], in_hand: [Paper]) -> List<Slot> {
  var crowded = List<Slot>()
  for at, slot in slots {
    var others = List<Slot>()
    for other in slots[..at] + slots[at + 1..] {
      if can_fill(copy others + [other], in_hand) { others.push(other) }
    }

    if can_fill([slot], in_hand) and not can_fill(others + [slot], in_hand) { crowded.push(slot) }
  }

  crowded
}
