// Picks the errands that are needed out of the survey, which ran them all.
import ./days { Day }
import ./efforts { Lead, errands_of }
import ./errands { Errand, Situation, is_in_hand, is_workable, provides }
import ./papers { Paper }
import ./survey { is_in_order }

// Works back from the errand at `last`. Each paper comes from the lead of least effort, and from
// the latest of those, whose copy lasts longest.
pub fn trace_back(situation: Situation, leads: [Lead], last: Size) -> List<Errand> {
  proved require last < leads.size and is_in_order(situation, errands_of(leads))
  claim is_workable(situation, result) and result.has(leads[last].errand)

  var kept: List<Errand> = [leads[last].errand]
  for i in reverse 0..last {
    // Each paper that a kept errand brings is either accounted for, or has a lead still to come.
    invariant every errand in kept {
      can_run_on_either(situation, errand, kept, errands_of(leads)[..i])
    }

    if is_needed(situation, kept, leads, i) { kept.push(leads[i].errand) }
  }

  kept
}

spec fn can_run_on_either(
  situation: Situation,
  errand: Errand,
  kept: [Errand],
  left: [Errand],
) -> Bool {
  situation.allows(errand) and every paper in errand.brings {
    is_in_hand(situation, kept, paper, errand.day) or is_in_hand(situation, left, paper, errand.day)
  }
}

// Whether a kept errand still lacks the paper from the lead at `at`, and has no easier source for
// it.
fn is_needed(situation: Situation, kept: [Errand], leads: [Lead], at: Size) -> Bool {
  errand = leads[at].errand
  paper = errand.way.gives
  kept.any(later => {
    later.brings.has(paper)
      and errand.covers(paper, later.day)
      and not situation.will_have(kept, paper, later.day)
      and not has_easier_lead(leads, at, paper, later.day)
  })
}

fn has_easier_lead(leads: [Lead], than: Size, paper: Paper, day: Day) -> Bool {
  claim if result {
    any earlier in errands_of(leads)[..than] { provides(earlier, paper, day) }
  }

  leads[..than].any(it => it.effort < leads[than].effort and it.errand.covers(paper, day))
}
