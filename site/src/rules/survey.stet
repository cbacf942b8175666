// Walks forward through the calendar, and pretends to run every errand on every day that it could
// be run. An extra paper never does any harm, so no real plan can get ahead of this one.
import ./days { Day }
import ./efforts { Lead, effort_of, errands_of, least_efforts }
import ./errands { Errand, Situation, can_run, is_in_hand, is_workable }
import ./papers { Paper }
import ./reach {
  are_left_on, has_hope_on, is_closed, is_confined_to, is_gone, is_stuck_since, lapses_before,
  lead_to, outlasts, stays_within, unexpired, within_reach,
}
import ./slots { fillings, fills, is_drawn_from, is_fillable }
import ./ways { Way }

part proofs/survey

pub const days_searched = 365

// `leads` are every errand that could be run, in order of their days, and `last` finishes the file.
pub type Survey =
  | finishes(leads: List<Lead>, last: Size)
  | stuck(since: Day, reachable: List<Paper>)
  | too_far

// Each day has two rounds. The instant errands come first, so that the rest can bring what those
// get.
type Round = instant | rest

fn Round.includes(self, way: Way) -> Bool { way.is_instant() == (self == :instant) }

pub spec fn is_in_order(situation: Situation, errands: [Errand]) -> Bool {
  every i in 0..errands.size { can_run(situation, errands[i], errands[..i]) }
}

pub spec fn cannot_finish_before(situation: Situation, day: Day) -> Bool {
  every rival: List<Errand> {
    if is_workable(situation, rival) {
      every errand in rival { not errand.finishes_file() or errand.day >= day }
    }
  }
}

pub spec fn can_never_finish(situation: Situation) -> Bool {
  every rival: List<Errand> {
    if is_workable(situation, rival) {
      every errand in rival { not errand.finishes_file() }
    }
  }
}

pub fn survey(situation: Situation) -> Survey {
  claim match result {
    :finishes(leads, last) => last < leads.size
      and leads[last].errand.finishes_file()
      and leads[last].errand.day < situation.start + days_searched
      and is_in_order(situation, errands_of(leads))
      and cannot_finish_before(situation, leads[last].errand.day)
    :stuck(since, reachable) => can_never_finish(situation)
      and is_stuck_since(situation, since, reachable)
      and since < situation.start + days_searched
    :too_far => cannot_finish_before(situation, situation.start + days_searched)
      and has_hope_on(situation, situation.start + days_searched - 1)
  }

  // Each day only looks at the `fresh` leads, or a long survey would get slower as it went.
  var leads = List<Lead>(), fresh = List<Lead>()
  for day in situation.start..situation.start + days_searched {
    // The leads can all be run, and they include whatever any plan could have done by now.
    invariant is_in_order(situation, errands_of(leads))
      and is_complete(situation, errands_of(leads), day)

    // From today on, the fresh leads give her all that the rest would.
    invariant stand_in_for(errands_of(fresh), errands_of(leads), day)

    // None of them finishes the file, so the first one that does is the earliest.
    invariant every errand in errands_of(leads) { not errand.finishes_file() }

    // There was hope yesterday, so if there's none today, this is the first such day.
    invariant day == situation.start or has_hope_on(situation, day - 1)

    proof stand_ins_will_do(situation, errands_of(fresh), errands_of(leads), day)
    left = unexpired(situation, fresh, day)
    reachable = within_reach(situation.ways, left)
    proof overstates_nothing(situation, errands_of(leads), day, left, reachable)
    if not reachable.has(:file) {
      proof stays_stuck(situation, errands_of(leads), day, reachable)
      return :stuck(day, reachable)
    }

    run_round(situation, day, :instant, edit leads, edit fresh)

    // A copy only displaces older ones on the day that it comes, and an instant errand's has only
    // just come. So thinning before that round would let photos and contracts pile up.
    thin(edit fresh, day)
    run_round(situation, day, :rest, edit leads, edit fresh)
    if leads.find_where(lead => lead.errand.finishes_file()) is some(last) {
      return :finishes(leads, last)
    }
  }

  :too_far
}

// Adds the errands of one round of `day`.
fn run_round(
  situation: Situation,
  day: Day,
  round: Round,
  edit leads: List<Lead>,
  edit fresh: List<Lead>,
) {
  proved require day >= situation.start and is_in_order(situation, errands_of(leads))
  proved require stand_in_for(errands_of(fresh), errands_of(leads), day)
  proved require is_complete(situation, errands_of(leads), day)
  proved require round == :instant or has_round(situation, errands_of(leads), day, :instant)
  claim is_in_order(situation, errands_of(leads))
    and stand_in_for(errands_of(fresh), errands_of(leads), day)
  claim is_complete(situation, errands_of(leads), if round == :instant { day } else { day + 1 })
  claim has_round(situation, errands_of(leads), day, round)
  claim every errand in errands_of(leads) {
    errands_of(old leads).has(errand) or (errand.day == day and round.includes(errand.way))
  }

  proof stand_ins_will_do(situation, errands_of(fresh), errands_of(leads), day)
  least = least_efforts(situation, fresh, day)
  found = leads_on(situation, day, round, least)
  proof completes_round(situation, errands_of(leads), errands_of(found), day, round, least.keys())
  leads.extend(found)
  fresh += found
}

// Drops each lead whose paper has expired, or is outdone by an easier one that comes on `day`.
fn thin(edit leads: List<Lead>, day: Day) {
  claim stand_in_for(errands_of(leads), errands_of(old leads), day)

  // These all come on the same day, so none outdoes another, and they're all kept.
  coming = leads.filter(it => it.errand.day + it.errand.way.wait == day)
  leads.retain(lead => {
    not lead.errand.issue().has_expired(day)
      and not coming.any(it => outdoes(it.errand, lead.errand, day) and it.effort <= lead.effort)
  })
}

// Whether both papers have come by `day`, and the first is a newer copy of the second.
fn outdoes(newer: Errand, older: Errand, day: Day) -> Bool {
  claim result == replaces(newer, older, day)

  newer.way.gives == older.way.gives
    and newer.way.lasts == older.way.lasts
    and older.day + older.way.wait < newer.day + newer.way.wait <= day
}

// One lead for each way of this round that can be taken on `day`, bringing the papers of least
// effort.
fn leads_on(situation: Situation, day: Day, round: Round, least: Map<Paper, Int>) -> List<Lead> {
  proved require day >= situation.start
  claim every errand in errands_of(result) {
    errand.day == day
      and round.includes(errand.way)
      and situation.allows(errand)
      and is_drawn_from(errand.brings, least.keys())
  }

  claim misses_no_way(situation, day, round, least.keys(), errands_of(result))

  in_hand = least.keys()
  var found = List<Lead>()
  for way in situation.ways {
    if not round.includes(way) or not situation.can_visit(way.office, day) { continue }
    brings = fillings(way.slots, in_hand).min_by(papers => effort_of(papers, least)) else continue
    found.push(Lead { effort: effort_of(brings, least), errand: Errand { way, day, brings } })
  }

  found
}
