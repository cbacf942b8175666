// All that the page tells her: the advice, and the part that her days off have in it. That's found
// by asking what she'd be told with none.
import ./advice { advice_for, is_her_date }
import ./answers { Answers }
import ./costs { Cost, Culprit, cost_of_days_off }
import ./days { Day }
import ./errands { Situation }
import ./interview { Advice, Question, could_be }
import ./knots { Knot }
import ./papers { Paper }
import ./plan { Plan }
import ./survey { cannot_finish_before }
import ./ways { Way }

// Why she has no date. She's given the first of these that's true.
pub type Reason =
  // With no days off, she'd have one.
  | days_off(culprits: List<Culprit>)
  // She isn't stuck, but a year isn't enough.
  | long_wait
  // She's stuck, but with no days off she'd be asked another question. They can't be blamed, since
  // blame counts an unasked paper as not held.
  | maybe_days_off
  // She's stuck, and it will take another paper or an exception.
  | papers

pub type Verdict =
  | ask(Question)
  | go(plan: Plan, cost: Cost?)
  | stuck(reason: Reason, knots: List<Knot>)
  | too_far(Reason)

pub fn verdict_for(told: Answers, ways: [Way], today: Day) -> Verdict {
  claim if advice_for(told, ways, today) returns advice { passes_on(result, advice) }

  // Unless they're blamed, her days off may be why just if she'd be asked more without them.
  claim if result is :stuck(reason, _) and reason is not :days_off(_) {
    if advice_for(Answers { ..told, days_off: [] }, ways, today) returns advice {
      (reason is :maybe_days_off) == (not told.days_off.is_empty() and advice is :ask(_))
    }
  }

  match advice_for(told, ways, today) {
    :ask(question) => :ask(question)
    :go(plan) => :go(plan, cost_of_days_off(told, ways, today))
    :stuck(_, hers) => {
      free = advice_without_days_off(told, ways, today)
      :stuck(why_stuck(cost_of_days_off(told, ways, today), free), knots_to_show(hers, free))
    }
    :too_far => :too_far(why_too_far(cost_of_days_off(told, ways, today)))
  }
}

// Whether she's given the advice's own question or plan, or else every paper that it blames.
spec fn passes_on(verdict: Verdict, advice: Advice) -> Bool {
  match advice {
    :ask(question) => verdict is :ask(asked) and asked == question
    :go(plan) => verdict is :go(given, _) and given == plan
    :stuck(_, hers) => verdict is :stuck(_, shown) and hides_no_paper(shown, hers)
    :too_far => verdict is :too_far(_)
  }
}

spec fn hides_no_paper(shown: [Knot], hers: [Knot]) -> Bool {
  every knot in hers {
    any other in shown {
      every paper: Paper {
        if knot.blames(paper) { other.blames(paper) }
      }
    }
  }
}

// This is none if she has no days off.
fn advice_without_days_off(told: Answers, ways: [Way], today: Day) -> Advice? {
  spec free = Answers { ..told, days_off: [] }
  claim if advice_for(free, ways, today) returns advice {
    result == if told.days_off.is_empty() { none } else { some(advice) }
  }

  // They're only cleared if, with no entries, no paper that she wasn't asked about would get her a
  // date that she doesn't have already.
  claim if result is not some(:ask(_))
      and not told.days_off.is_empty()
      and is_her_date(free, ways, today, none) {
    if free.situation(ways, today) returns known {
      every actual: Situation {
        if could_be(actual, known, told.unasked()) {
          cannot_finish_before(actual, known.start + 365)
        }
      }
    }
  }

  if told.days_off.is_empty() { return none }
  advice_for(told.without_days_off(), ways, today)
}

// `free` is what she'd be told with no days off.
fn why_stuck(cost: Cost?, free: Advice?) -> Reason {
  if cost is some(it) { return :days_off(it.culprits) }
  if free is some(:ask(_)) { :maybe_days_off } else { :papers }
}

fn why_too_far(cost: Cost?) -> Reason {
  if cost is some(it) { :days_off(it.culprits) } else { :long_wait }
}

// A workday can turn a circle into a dead end, and then looks to be all that stops her. So any
// knots that she'd have with no days off come first, and then those of `hers` that aren't part of
// one.
fn knots_to_show(hers: [Knot], free: Advice?) -> List<Knot> {
  claim hides_no_paper(result, hers)

  some(:stuck(_, lasting)) = free else return hers
  lasting + hers.filter(knot => not lasting.any(other => is_part_of(knot, other)))
}

fn is_part_of(knot: Knot, other: Knot) -> Bool {
  claim result == every paper: Paper {
    if knot.blames(paper) { other.blames(paper) }
  }

  blamed = other.papers()
  knot.papers().all(paper => blamed.has(paper))
}
