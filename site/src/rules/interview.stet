// Decides what to ask next. It plans as if she held every paper that she hasn't been asked about,
// and asks only about those that this hopeful plan leans on. Once it leans on none, it's her plan.
import ./days { Day }
import ./errands { Errand, Situation, is_workable }
import ./knots { Knot, find_knots, has_a_desk, undoes_all }
import ./papers { Paper }
import ./plan { Plan, quickest }
import ./reach { has_hope_on, is_confined_to, is_gone }
import ./slots { Slot, is_drawn_from }
import ./survey { can_never_finish, cannot_finish_before, days_searched }
import ./tidy { repack, tidy, tidy_again }
import ./ways { Holding, Way }

part proofs/interview

// A way, and the paper that would go in one of its slots.
pub data Demand { way: Way, slot: Slot, paper: Paper }

// `trail` leads from the onboarding desk to the office that would take this paper.
pub data Question { paper: Paper, trail: List<Demand> }

// When she's stuck, the knots have the papers to blame, which she can't have from `since` on.
pub type Advice = ask(Question) | go(Plan) | stuck(since: Day, knots: List<Knot>) | too_far

// Whether `actual` is what she has told us, plus any papers that she hasn't been asked about.
pub spec fn could_be(actual: Situation, known: Situation, unasked: [Paper]) -> Bool {
  actual.ways == known.ways
    and actual.start == known.start
    and actual.days_off == known.days_off
    and every holding in actual.held { known.held.has(holding) or unasked.has(holding.paper) }
}

// Whether the papers that she hasn't been asked about could leave her with hope on `day`.
pub spec fn may_have_hope_on(known: Situation, unasked: [Paper], day: Day) -> Bool {
  any actual: Situation {
    could_be(actual, known, unasked) and has_hope_on(actual, day)
  }
}

spec fn blame_only_gone(knots: [Knot], situation: Situation, day: Day) -> Bool {
  every knot in knots {
    every paper: Paper {
      if knot.blames(paper) { is_gone(situation, paper, day) }
    }
  }
}

// Whether she'd have hope again on `day` if she were handed the papers that are blamed.
spec fn leave_nothing_out(knots: [Knot], situation: Situation, day: Day) -> Bool {
  every papers: List<Paper> {
    not (is_confined_to(situation, papers, day) and undoes_all(papers, knots))
  }
}

pub fn advise(known: Situation, unasked: [Paper]) -> Advice {
  claim if result is :go(plan) {
    plan.situation == known and plan.finish < known.start + days_searched
  }

  claim if result is :ask(question) { unasked.has(question.paper) }

  // The questions never stop while one that's left could change the verdict.
  claim every actual: Situation {
    if could_be(actual, known, unasked) {
      match result {
        :ask(_) => true
        :go(plan) => cannot_finish_before(actual, plan.finish)
        :stuck(since, knots) => can_never_finish(actual) and blame_only_gone(knots, actual, since)
        :too_far => cannot_finish_before(actual, known.start + days_searched)
      }
    }
  }

  // She's told of the first day on which it's hopeless, and of a long wait only if there's none.
  claim if result is :stuck(since, _) {
    known.start <= since < known.start + days_searched
      and (since == known.start or may_have_hope_on(known, unasked, since - 1))
  }

  // The knots are in her own rule book, and blame no paper that she hasn't been asked about.
  claim if result is :stuck(_, knots) {
    every knot in knots {
      knot.ways == known.ways and every paper in unasked { not knot.blames(paper) }
    }
  }

  claim if result is :stuck(since, knots) and has_a_desk(known.ways) {
    not knots.is_empty() and any actual: Situation {
      could_be(actual, known, unasked) and leave_nothing_out(knots, actual, since)
    }
  }

  claim if result is :too_far {
    may_have_hope_on(known, unasked, known.start + days_searched - 1)
  }

  hopeful = supposing(known, unasked)
  proof hope_is_never_slower(known, unasked, hopeful)
  match quickest(hopeful) {
    :planned(found) => {
      // A needless errand may bring a supposed paper, so tidying first saves needless questions.
      var plan = found
      tidy(edit plan)

      // Wherever a paper that she's known to have would do as well, it takes a supposed one's
      // place.
      errands = repack(known, plan.errands)

      // If the errands now work for her, no answer could beat them. If not, they still bring a
      // supposed paper, and that's the one to ask about.
      var hers =
        plan.moved_to(known, errands) else return :ask(first_question(known, errands, unasked))

      // The papers that were swapped in may let an errand go sooner than it was planned to.
      tidy_again(edit hers)
      :go(hers)
    }
    :stuck(since, reachable) => {
      proof hope_keeps_most(known, unasked, hopeful, since, reachable)
      :stuck(since, find_knots(known.ways, reachable))
    }
    :too_far => :too_far
  }
}

fn supposing(known: Situation, unasked: [Paper]) -> Situation {
  claim is_hopeful(result, known, unasked) and could_be(result, known, unasked)

  supposed = unasked.map(paper => Holding { paper, from: known.start, is_supposed: true })
  Situation { ..known, held: known.held + supposed }
}

// Starts from the desk, so that a paper is asked about before those that would only help to get it.
fn first_question(known: Situation, errands: [Errand], unasked: [Paper]) -> Question {
  claim unasked.has(result.paper)

  for errand in reverse errands {
    for paper in errand.brings {
      if unasked.has(paper) and not known.will_have(errands, paper, errand.day) {
        return Question { paper, trail: trail_to(errands, errand, paper) }
      }
    }
  }

  panic("a hopeful plan that doesn't work for her has to bring a supposed paper")
}

fn trail_to(errands: [Errand], errand: Errand, paper: Paper) -> List<Demand> {
  at = errand.brings.find(paper) else panic("the errand brings this paper")
  demand = Demand { way: errand.way, slot: errand.way.slots[at], paper }
  gives = errand.way.gives
  user = errands.last_where(later => later.brings.has(gives) and errand.covers(gives, later.day))
    else return [demand]
  trail_to(errands, user, gives) + [demand]
}
