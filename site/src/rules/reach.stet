// What could be had if there were all the time in the world, and nothing more expired.
import ./days { Day }
import ./efforts { Lead, errands_of }
import ./errands { Errand, Situation, comes_before, is_workable }
import ./papers { Paper }
import ./slots { can_fill, is_drawn_from, is_fillable }
import ./ways { Way }

// Whether no way leads from these papers to another.
pub spec fn is_closed(ways: [Way], papers: [Paper]) -> Bool {
  every way in ways { papers.has(way.gives) or not is_fillable(way.slots, papers) }
}

// Whether some chain of ways leads from the papers in hand to each of `papers`.
pub spec fn lead_to(ways: [Way], in_hand: [Paper], papers: [Paper]) -> Bool {
  every closed: List<Paper> {
    if is_closed(ways, closed) and is_drawn_from(in_hand, closed) { is_drawn_from(papers, closed) }
  }
}

pub fn within_reach(ways: [Way], in_hand: [Paper]) -> List<Paper> {
  claim is_drawn_from(in_hand, result)
  claim is_closed(ways, result)
  claim lead_to(ways, in_hand, result)

  var papers: List<Paper> = in_hand
  while ways.first_where(way => not papers.has(way.gives) and can_fill(way.slots, papers))
      is some(way) {
    invariant lead_to(ways, in_hand, papers)

    papers.push(way.gives)
  }

  papers
}

pub spec fn lapses_before(errand: Errand, day: Day) -> Bool {
  errand.way.lasts is some(lasts) and errand.day + errand.way.wait + lasts <= day
}

// Whether some copy, held or from one of the errands, is valid on `day` or is still on its way.
pub spec fn outlasts(situation: Situation, errands: [Errand], paper: Paper, day: Day) -> Bool {
  (any holding in situation.held { holding.paper == paper and day <= (holding.until else day) })
    or (any errand in errands { errand.way.gives == paper and not lapses_before(errand, day) })
}

// Whether she'll never have a valid copy from `day` on, whatever errands she runs before or after.
pub spec fn is_gone(situation: Situation, paper: Paper, day: Day) -> Bool {
  every errands: List<Errand> {
    if is_workable(situation, errands) { not outlasts(situation, errands, paper, day) }
  }
}

// Whether `papers` are all that she could have from `day` on, and don't lead to the file.
pub spec fn is_confined_to(situation: Situation, papers: [Paper], day: Day) -> Bool {
  is_closed(situation.ways, papers)
    and not papers.has(:file)
    and every paper: Paper { papers.has(paper) or is_gone(situation, paper, day) }
}

// Whether the papers that she could have from `day` on would do, if none of them expired.
pub spec fn has_hope_on(situation: Situation, day: Day) -> Bool {
  every papers: List<Paper> { not is_confined_to(situation, papers, day) }
}

// Whether she could have each of `papers` from `day` on, if nothing more expired.
pub spec fn are_left_on(situation: Situation, papers: [Paper], day: Day) -> Bool {
  every others: List<Paper> {
    if is_confined_to(situation, others, day) { is_drawn_from(papers, others) }
  }
}

// Whether `since` is the first day with no hope, and `reachable` is just what's left to her then.
pub spec fn is_stuck_since(situation: Situation, since: Day, reachable: [Paper]) -> Bool {
  is_confined_to(situation, reachable, since)
    and are_left_on(situation, reachable, since)
    and (since == situation.start or since > situation.start and has_hope_on(situation, since - 1))
}

// The papers that are valid on `day` or are still on their way.
pub fn unexpired(situation: Situation, leads: [Lead], day: Day) -> List<Paper> {
  claim every holding in situation.held { holding.has_expired(day) or result.has(holding.paper) }
  claim every errand in errands_of(leads) {
    lapses_before(errand, day) or result.has(errand.way.gives)
  }

  claim every paper in result { outlasts(situation, errands_of(leads), paper, day) }

  Paper.all.filter(paper => {
    situation.held.any(holding => holding.paper == paper and not holding.has_expired(day))
      or leads.any(it => it.errand.way.gives == paper and not it.errand.issue().has_expired(day))
  })
}

// If all that she has on `from` lies in a closed set, then no later errand gets her out of it.
pub proof fn stays_within(
  situation: Situation,
  errands: [Errand],
  papers: [Paper],
  from: Day,
  errand: Errand,
) {
  require is_workable(situation, errands) and errands.has(errand) and errand.day >= from
  require is_closed(situation.ways, papers)
  require every holding in situation.held { holding.has_expired(from) or papers.has(holding.paper) }
  require every early in errands {
    early.day >= from or lapses_before(early, from) or papers.has(early.way.gives)
  }

  claim papers.has(errand.way.gives)
  decreases (errand.day - from, errand.way.wait)

  prove every earlier in errands {
    if from <= earlier.day and comes_before(earlier, errand) { papers.has(earlier.way.gives) }
  } by {
    stays_within(situation, errands, papers, from, earlier)
  }
}
