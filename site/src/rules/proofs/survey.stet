part of survey

spec fn goes(errands: [Errand], way: Way, day: Day) -> Bool {
  any errand in errands { errand.way == way and errand.day == day }
}

// Whether `found` has whatever any workable plan does before `day`.
spec fn is_complete(situation: Situation, found: [Errand], day: Day) -> Bool {
  every rival: List<Errand> {
    if is_workable(situation, rival) {
      every errand in rival { errand.day >= day or goes(found, errand.way, errand.day) }
    }
  }
}

// Whether `fresh` are some of `errands`, and give her all that those would from `day` on.
spec fn stand_in_for(fresh: [Errand], errands: [Errand], day: Day) -> Bool {
  (every errand in fresh { errands.has(errand) }) and every errand in errands {
    lapses_before(errand, day)
      or fresh.has(errand)
      or any newer in fresh { replaces(newer, errand, day) }
  }
}

spec fn replaces(newer: Errand, older: Errand, day: Day) -> Bool {
  newer.way.gives == older.way.gives
    and newer.way.lasts == older.way.lasts
    and older.day + older.way.wait < newer.day + newer.way.wait <= day
}

proof fn stand_ins_will_do(situation: Situation, fresh: [Errand], errands: [Errand], day: Day) {
  require stand_in_for(fresh, errands, day)
  claim every paper: Paper {
    is_in_hand(situation, fresh, paper, day) == is_in_hand(situation, errands, paper, day)
  }

  claim every paper: Paper {
    outlasts(situation, fresh, paper, day) == outlasts(situation, errands, paper, day)
  }
}

spec fn misses_no_way(
  situation: Situation,
  day: Day,
  round: Round,
  in_hand: [Paper],
  found: [Errand],
) -> Bool {
  every way in situation.ways {
    if round.includes(way)
        and situation.can_visit(way.office, day)
        and is_fillable(way.slots, in_hand) {
      goes(found, way, day)
    }
  }
}

// Whether `found` has the errands of this round that any workable plan runs on `day`.
spec fn has_round(situation: Situation, found: [Errand], day: Day, round: Round) -> Bool {
  every rival: List<Errand> {
    if is_workable(situation, rival) {
      every errand in rival {
        if errand.day == day and round.includes(errand.way) { goes(found, errand.way, day) }
      }
    }
  }
}

// Whatever a rival brings was applied for in an earlier round, so the survey has it in hand too.
proof fn completes_round(
  situation: Situation,
  found: [Errand],
  added: [Errand],
  day: Day,
  round: Round,
  in_hand: [Paper],
) {
  require is_complete(situation, found, day)
    and (round == :instant or has_round(situation, found, day, :instant))
  require misses_no_way(situation, day, round, in_hand, added)
  require every paper: Paper {
    in_hand.has(paper) == is_in_hand(situation, found, paper, day)
  }

  claim has_round(situation, found + added, day, round)
  claim is_complete(situation, found + added, if round == :instant { day } else { day + 1 })

  prove every rival: List<Errand> {
    if is_workable(situation, rival) {
      every errand in rival {
        if errand.day == day and round.includes(errand.way) { goes(added, errand.way, day) }
      }
    }
  } by {
    prove every errand in rival {
      if errand.day == day and round.includes(errand.way) { goes(added, errand.way, day) }
    } by {
      prove fills(errand.brings, errand.way.slots) and is_drawn_from(errand.brings, in_hand)
    }
  }
}

proof fn stays_stuck(situation: Situation, found: [Errand], day: Day, reachable: [Paper]) {
  require is_complete(situation, found, day)
    and every errand in found { not errand.finishes_file() }
  require is_closed(situation.ways, reachable) and not reachable.has(:file)
  require every holding in situation.held {
    holding.has_expired(day) or reachable.has(holding.paper)
  }

  require every errand in found {
    lapses_before(errand, day) or reachable.has(errand.way.gives)
  }

  claim can_never_finish(situation) and is_confined_to(situation, reachable, day)

  prove every rival: List<Errand> {
    if is_workable(situation, rival) {
      every errand in rival {
        not errand.finishes_file()
          and (lapses_before(errand, day) or reachable.has(errand.way.gives))
      }
    }
  } by {
    prove every errand in rival {
      if errand.day >= day { reachable.has(errand.way.gives) }
    } by {
      stays_within(situation, rival, reachable, day, errand)
    }
  }
}

// The survey's errands are a workable plan themselves, so no paper that's left to it is gone.
proof fn overstates_nothing(
  situation: Situation,
  found: List<Errand>,
  day: Day,
  left: [Paper],
  reachable: [Paper],
) {
  require is_in_order(situation, found)
    and every paper in left { outlasts(situation, found, paper, day) }
  require lead_to(situation.ways, left, reachable)
  claim are_left_on(situation, reachable, day)

  // Each lead brings only what she holds or what earlier leads give.
  prove is_workable(situation, found)

  // So one plan keeps all of these papers.
  prove every paper in left { not is_gone(situation, paper, day) }
}
