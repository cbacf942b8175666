part of interview

spec fn is_hopeful(hopeful: Situation, known: Situation, unasked: [Paper]) -> Bool {
  hopeful.ways == known.ways
    and hopeful.start == known.start
    and hopeful.days_off == known.days_off
    and (every holding in known.held { hopeful.held.has(holding) })
    and every paper in unasked {
      any supposed in hopeful.held {
        supposed.paper == paper and supposed.from == known.start and supposed.until is none
      }
    }
}

// Whatever she turns out to hold, a plan that works for her works in the hopeful situation too.
proof fn hope_is_never_slower(known: Situation, unasked: [Paper], hopeful: Situation) {
  require is_hopeful(hopeful, known, unasked)
  claim every actual: Situation {
    if could_be(actual, known, unasked) {
      every rival: List<Errand> {
        if is_workable(actual, rival) { is_workable(hopeful, rival) }
      }
    }
  }
}

// So a paper that's gone in the hopeful situation is gone for her too, and it isn't a supposed one.
proof fn hope_keeps_most(
  known: Situation,
  unasked: [Paper],
  hopeful: Situation,
  day: Day,
  papers: [Paper],
) {
  require is_hopeful(hopeful, known, unasked) and is_confined_to(hopeful, papers, day)
  claim is_drawn_from(unasked, papers)
  claim every actual: Situation {
    if could_be(actual, known, unasked) { is_confined_to(actual, papers, day) }
  }

  hope_is_never_slower(known, unasked, hopeful)

  // With no errands at all, she still has each supposed paper.
  prove is_workable(hopeful, [])
}
