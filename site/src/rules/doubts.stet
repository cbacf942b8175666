// Checks an errand that she marks as done against the rest of what she has told the page.
import ./answers { Answers, Date, Visit }
import ./days { Day }
import ./papers { Paper }
import ./slots { fills }
import ./ways { Way }

// A paper that she has told the page nothing about counts as held.
spec fn may_have_held(told: Answers, ways: [Way], paper: Paper, day: Day) -> Bool {
  told.vouch_for(ways, paper, day)
    or ((every reply in told.replies { reply.paper != paper })
      and every visit in told.visits { visit.way(ways)?.gives != paper })
}

spec fn could_have_run(told: Answers, ways: [Way], way: Way, day: Day) -> Bool {
  not told.ruled_out.has(way.id) and any papers: List<Paper> {
    fills(papers, way.slots) and every paper in papers { may_have_held(told, ways, paper, day) }
  }
}

// An errand that her answers rule out is only saved once she has been warned. Her word is final
// then.
pub fn mark_done(edit told: Answers, ways: [Way], way: Way, date: Date, is_warned: Bool) {
  spec visit = Visit { way_id: way.id, date }
  spec is_taken = is_warned or could_have_run(old told, ways, way, date.day_number())
  claim every kept: Visit {
    told.visits.has(kept) == ((old told.visits).has(kept) or (kept == visit and is_taken))
  }

  claim told == Answers { ..old told, visits: told.visits }

  marked = Visit { way_id: way.id, date }
  if not told.visits.has(marked) { told.visits.push(marked) }
}
