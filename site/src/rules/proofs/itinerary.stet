part of itinerary

// A step that's put off still gets its paper by the day that each user was first given, and that
// paper then lasts longer. The user is put off no further than the first copy would have lasted.
proof fn can_be_put_off(plan: Plan, steps: [Step]) {
  require steps.size == plan.errands.size
  require every i, step in steps { step.errand == plan.errands[i] and step.number == i + 1 }
  require every step in steps { shows_what_it_brings(plan, step.errand, step.proofs) }
  require every step in steps { has_its_uses(steps, step) }
  require every step in steps {
    is_last_safe_day(plan, step.errand, step.proofs, step.used_on, step.latest)
  }

  claim every moved: List<Errand> {
    if is_put_off(plan, steps, moved) {
      is_workable(plan.situation, moved)
        and any errand in moved { errand.finishes_file() and errand.day == plan.finish }
    }
  }

  prove every moved: List<Errand> {
    if is_put_off(plan, steps, moved) {
      is_workable(plan.situation, moved)
        and any errand in moved { errand.finishes_file() and errand.day == plan.finish }
    }
  } by {
    prove every i, errand in moved { can_run(plan.situation, errand, moved) } by {
      prove every j, paper in errand.brings {
        is_in_hand(plan.situation, moved, paper, errand.day)
      } by {
        // The step that fetches this copy counts this one among its users.
        spec it = steps[i].proofs[j]
        if it.from_step is some(number) { prove steps[number - 1].used_on.has(steps[i].errand.day) }
      }
    }
  }
}
