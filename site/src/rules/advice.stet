// The advice that the page shows. Its claims put the planner's in terms of what she typed, and are
// worded apart from errands.stet on purpose, so that a slip there can't change both.
import ./answers { Answers }
import ./days { Day, weekday }
import ./days_off { is_open_only_on_workdays }
import ./errands { Errand, Situation, is_workable, provides }
import ./interview { Advice, advise, could_be }
import ./papers { Paper }
import ./plan { quickest }
import ./ways { Way }

part proofs/advice

// Whether she's free to go, and the office is open.
spec fn can_go(told: Answers, ways: [Way], today: Day, errand: Errand) -> Bool {
  ways.has(errand.way)
    and not told.ruled_out.has(errand.way.id)
    and errand.day >= today
    and (if told.first_day is some(first) { errand.day >= first.day_number() })
    and errand.way.office.open_on.has(weekday(errand.day))
    and (every holiday in errand.way.office.shut_on { not holiday.falls_on(errand.day) })
    and every entry in told.days_off {
      match entry {
        :trip(trip) => errand.day < trip.first.day_number() or errand.day > trip.last.day_number()
        :workday(worked) => errand.way.office.is_at_work or weekday(errand.day) != worked
      }
    }
}

spec fn brings_separate_proofs(errand: Errand) -> Bool {
  errand.brings.size == errand.way.slots.size and every i, paper in errand.brings {
    errand.way.slots[i].accepts.has(paper)
      and every j, other in errand.brings { i == j or other != paper }
  }
}

spec fn keeps_the_rules(told: Answers, ways: [Way], today: Day, errands: [Errand]) -> Bool {
  every errand in errands {
    can_go(told, ways, today, errand)
      and brings_separate_proofs(errand)
      and every paper in errand.brings {
        told.vouch_for(ways, paper, errand.day)
          or any earlier in errands { provides(earlier, paper, errand.day) }
      }
  }
}

pub fn advice_for(told: Answers, ways: [Way], today: Day) -> Advice {
  claim if result is :go(plan) {
    keeps_the_rules(told, ways, today, plan.errands)
      and any errand in plan.errands { errand.way.gives == :file and errand.day == plan.finish }
  }

  // She can run them in the order that they're listed, so none waits on itself or on a later one.
  claim if result is :go(plan) {
    every i, errand in plan.errands {
      every paper in errand.brings {
        told.vouch_for(ways, paper, errand.day)
          or any earlier in plan.errands[..i] { provides(earlier, paper, errand.day) }
      }
    }
  }

  // Her date is within a year, and is the one that her days off are judged against.
  claim match result {
    :ask(_) => true
    :go(plan) => is_her_date(told, ways, today, plan.finish)
    :stuck(_, _) | :too_far => is_her_date(told, ways, today, none)
  }

  // No other errands finish her file sooner, or at all if she's given no date.
  claim every rival: List<Errand> {
    if keeps_the_rules(told, ways, today, rival) {
      every errand in rival {
        errand.way.gives != :file or match result {
          :ask(_) => true
          :go(plan) => errand.day >= plan.finish
          :stuck(_, _) => false
          :too_far => errand.day >= told.start(today) + 365
        }
      }
    }
  }

  // She has been asked about each paper that's blamed, and won't have it once she's stuck.
  claim if result is :stuck(since, knots) {
    since < told.start(today) + 365 and every knot in knots {
      every paper: Paper {
        if knot.blames(paper) {
          (any reply in told.replies { reply.paper == paper })
            and every day: Day { day < since or not told.vouch_for(ways, paper, day) }
        }
      }
    }
  }

  claim if result is :ask(question) {
    every reply in told.replies { reply.paper != question.paper }
  }

  known = told.situation(ways, today)
  unasked = told.unasked()
  proof same_rules(told, ways, today, known)

  // She may hold nothing more, and may run no errands, so the claims about all cases cover those.
  prove could_be(known, known, unasked) and is_workable(known, [])
  advise(known, unasked)
}

// Whether `date` is the first day on which any errands finish her file, or is none and there's no
// such day within a year. A paper that she wasn't asked about counts as not held.
pub spec fn is_her_date(told: Answers, ways: [Way], today: Day, date: Day?) -> Bool {
  (if date is some(day) {
    day < told.start(today) + 365 and any errands: List<Errand> {
      keeps_the_rules(told, ways, today, errands)
        and any errand in errands { errand.way.gives == :file and errand.day == day }
    }
  })
    and every rival: List<Errand> {
      if keeps_the_rules(told, ways, today, rival) {
        every errand in rival {
          errand.way.gives != :file or errand.day >= (date else (told.start(today) + 365))
        }
      }
    }
}

// The date that she'd be given if she answered "No" to any further question.
pub fn date_for(told: Answers, ways: [Way], today: Day) -> Day? {
  claim is_her_date(told, ways, today, result)

  known = told.situation(ways, today)
  proof same_rules(told, ways, today, known)
  :planned(plan) = quickest(known) else return none
  plan.finish
}

// Whether `date` is sooner than `other`, or is a date where that's none.
pub spec fn beats(date: Day?, other: Day?) -> Bool {
  date is some(day) and (if other is some(later) { day < later })
}

// Whether `more` says just what `told` does, but for any further days off.
spec fn has_extra_days_off(more: Answers, told: Answers) -> Bool {
  more == Answers { ..told, days_off: more.days_off }
    and every entry in told.days_off { more.days_off.has(entry) }
}

// Adding an entry never brings her date forward, or gets her one.
pub proof fn day_off_never_helps(told: Answers, more: Answers, ways: [Way], today: Day) {
  require has_extra_days_off(more, told)
  claim every before: Day? {
    every after: Day? {
      if is_her_date(told, ways, today, before) and is_her_date(more, ways, today, after) {
        not beats(after, before)
      }
    }
  }

  // Any errands that keep to more days off keep to fewer.
  prove every errands: List<Errand> {
    if keeps_the_rules(more, ways, today, errands) { keeps_the_rules(told, ways, today, errands) }
  }
}

// Whether `more` says all that `told` does, with a second copy of any paper, or further replies.
spec fn has_extra_copies(more: Answers, told: Answers) -> Bool {
  more == Answers { ..told, replies: more.replies } and every reply in told.replies {
    any fuller in more.replies {
      fuller == reply
        or (fuller.paper == reply.paper
          and reply.renewal is none
          and (fuller.dates == reply.dates or fuller.renewal == reply.dates))
    }
  }
}

// If either copy alone gets her a date, then with both she gets one that's no later.
pub proof fn second_copy_never_hurts(told: Answers, more: Answers, ways: [Way], today: Day) {
  require has_extra_copies(more, told)
  claim if advice_for(told, ways, today) returns fewer {
    if advice_for(more, ways, today) returns advice and fewer is :go(alone) {
      match advice {
        :ask(_) => true
        :go(both) => both.finish <= alone.finish
        :stuck(_, _) | :too_far => false
      }
    }
  }

  // Any errands that can be run with one copy can still be run with two.
  prove every paper: Paper {
    every day: Day {
      if told.vouch_for(ways, paper, day) { more.vouch_for(ways, paper, day) }
    }
  }

  prove every errands: List<Errand> {
    if keeps_the_rules(told, ways, today, errands) { keeps_the_rules(more, ways, today, errands) }
  }
}
