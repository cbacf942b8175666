// Makes a plan pleasant to follow. Every change goes through `Plan.adopt`, so nothing here can
// make it wrong or slower.
import ./errands { Errand, Situation }
import ./papers { Paper }
import ./plan { Plan, quickest }
import ./slots { fillings }

// Leaves out each errand that the others can do without, and moves the rest as early as they can
// go.
pub fn tidy(edit plan: Plan) {
  claim plan.situation == old plan.situation and plan.finish == old plan.finish

  // Dropping comes first, since a copy that's fetched late is the likeliest to serve twice.
  while drop_one(edit plan) or bypass_one(edit plan) or advance_all(edit plan) {}
}

// For a plan that was tidy until its errands were given other papers, which may come sooner. It's
// left as it is unless one of them can now go earlier.
pub fn tidy_again(edit plan: Plan) {
  claim plan.situation == old plan.situation and plan.finish == old plan.finish

  if advance_all(edit plan) { tidy(edit plan) }
}

fn drop_one(edit plan: Plan) -> Bool {
  for i in reverse 0..plan.errands.size {
    others = plan.errands[..i] + plan.errands[i + 1..]
    if plan.adopt(repack(plan.situation, others)) { return true }
  }

  false
}

// Plans again with all of this plan's ways but one. That can save an errand by putting another off
// until a paper that she fetches anyway has come.
fn bypass_one(edit plan: Plan) -> Bool {
  used = plan.situation.ways.filter(way => plan.errands.any(errand => errand.way == way))
  var narrower = copy plan.situation
  for skipped in used {
    narrower.ways = used.filter(way => way != skipped)
    :planned(found) = quickest(narrower) else continue
    var other = found
    while drop_one(edit other) {}
    if other.errands.size < plan.errands.size and plan.adopt(other.errands) { return true }
  }

  false
}

fn advance_all(edit plan: Plan) -> Bool {
  var has_moved = false
  for i in 0..plan.errands.size {
    if advance(edit plan, i) { has_moved = true }
  }

  has_moved
}

fn advance(edit plan: Plan, at: Size) -> Bool {
  var errands = copy plan.errands
  for day in plan.situation.start..plan.errands[at].day {
    errands[at].day = day

    // Checking this errand alone rules out most days, and is much quicker than checking the plan.
    if plan.situation.has_papers_for(errands[at], errands) and plan.adopt(errands) { return true }
  }

  false
}

// Where an errand brings a paper that won't be in hand, has it bring others that will, if it can.
pub fn repack(situation: Situation, errands: [Errand]) -> List<Errand> {
  errands.map(errand => {
    if situation.has_papers_for(errand, errands) { return errand }
    in_hand = Paper.all.filter(paper => situation.will_have(errands, paper, errand.day))
    Errand { ..errand, brings: fillings(errand.way.slots, in_hand).first() else errand.brings }
  })
}
