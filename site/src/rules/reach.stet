// What could be had if there were all the time in the world, and nothing more expired.
import ./days { Day }
import ./errands { Errand, Situation, is_workable }
import ./papers { Paper }
import ./slots { can_fill, fills, is_drawn_from, is_fillable }
import ./ways { Way }

// Whether no way leads from these papers to another.
pub spec fn is_closed(ways: [Way], papers: [Paper]) -> Bool {
  every way in ways { papers.has(way.gives) or not is_fillable(way.slots, papers) }
}

pub fn within_reach(ways: [Way], in_hand: [Paper]) -> List<Paper> {
  claim is_drawn_from(in_hand, result)
  claim is_closed(ways, result)

  var papers: List<Paper> = in_hand
  while ways.first_where(way => not papers.has(way.gives) and can_fill(way.slots, papers))
      is some(way) {
    papers.push(way.gives)
  }

  papers
}

pub spec fn lapses_before(errand: Errand, day: Day) -> Bool {
  errand.way.lasts is some(lasts) and errand.day + errand.way.wait + lasts <= day
}

// The papers that are valid on `day` or are still on their way.
pub fn unexpired(situation: Situation, errands: [Errand], day: Day) -> List<Paper> {
  claim every holding in situation.held { holding.has_expired(day) or result.has(holding.paper) }
  claim every errand in errands { lapses_before(errand, day) or result.has(errand.way.gives) }

  Paper.all.filter(paper => {
    situation.held.any(holding => holding.paper == paper and not holding.has_expired(day))
      or errands.any(errand => errand.way.gives == paper and not errand.issue().has_expired(day))
  })
}

// If all that she has on `from` lies in a closed set, then no later errand gets her out of it.
pub proof fn stays_within(
  situation: Situation,
  errands: [Errand],
  papers: [Paper],
  from: Day,
  errand: Errand,
) {
  require is_workable(situation, errands) and errands.has(errand) and errand.day >= from
  require is_closed(situation.ways, papers)
  require every holding in situation.held { holding.has_expired(from) or papers.has(holding.paper) }
  require every early in errands {
    early.day >= from or lapses_before(early, from) or papers.has(early.way.gives)
  }

  claim papers.has(errand.way.gives)
  decreases errand.day - from

  prove every earlier in errands {
    if from <= earlier.day < errand.day { papers.has(earlier.way.gives) }
  } by {
    stays_within(situation, errands, papers, from, earlier)
  }
}
