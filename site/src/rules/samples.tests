// Small countries for the tests of the rules.
import time
import ./answers { Answers, Date }
import ./days { Day, Holiday, Weekday }
import ./days_off { DayOff, Trip }
import ./errands { Errand, Situation }
import ./papers { Paper }
import ./plan { Plan, quickest }
import ./rondavia { all_ways }
import ./slots { Slot }
import ./tidy { tidy }
import ./ways { Days, Holding, Office, Wait, Way, may_be_instant }

// January 4, 2027, so that `monday + 4` reads as a Friday.
pub const monday: Day = 20822

// From and through these many days after `monday`.
pub fn trip(first: Int, last: Int) -> DayOff {
  :trip(Trip { first: after_monday(first), last: after_monday(last) })
}

fn after_monday(days: Int) -> Date { time.Date.from_day_number(monday + days) }

pub fn way(
  gives: Paper,
  needs: [List<Paper>],
  wait: Wait = 1,
  lasts: Days? = none,
  open_on: [Weekday] = Weekday.all,
) -> Way {
  Way {
    id: "{gives.name} in {wait} from {needs.map(slot => slot.map(paper => paper.name).join("/")).join(", ")}",
    task: "Get {gives.with_article()}",
    office: Office { name: "Office", open_on },
    slots: needs.map(accepts => Slot { label: "Proof", accepts }),
    gives,
    wait,
    lasts,
  }
}

pub fn held(paper: Paper, until: Day? = none) -> Holding { Holding { paper, from: 0, until } }

// Generated countries use few papers and short times, so that their errands get in each other's
// way.
type Small = Int where 0 <= it <= 4

pub data SampleWay {
  gives: Small,
  needs: [(Small, Small); 2],
  slot_count: Small,
  wait: Small,
  is_instant: Bool,
  lasts: Small?,
  closed_on: [Weekday; 3],
  holiday: Small?,
}

pub data SampleHolding { paper: Small, arrives: Small, lasts: Small? }
pub type SampleDayOff = away(first: u8, days: Small) | at_work(Weekday)

// A trip begins within `span` days, or has begun already.
pub fn SampleDayOff.entry(self, span: Int) -> DayOff {
  match self {
    :away(first, days) => trip(first % span - 2, first % span - 2 + days)
    :at_work(day) => :workday(day)
  }
}

pub data Sample {
  ways: [SampleWay; 6],
  desk: SampleWay,
  held: [SampleHolding; 2],
  days_off: [SampleDayOff?; 3],
}

const sample_papers: [Paper; 5] = [:passport, :photos, :lease, :contract, :bank_account]

fn SampleWay.to_way(self, gives: Paper, least_slots: Int) -> Way {
  needs = @needs[..max(least_slots, @slot_count % 3)].map(((usual, other)) => {
    accepts: List<Paper> = if usual == other {
      [sample_papers[usual]]
    } else {
      [sample_papers[usual], sample_papers[other]]
    }

    accepts
  })

  var made = way(
    gives,
    needs,
    wait: @wait + 1,
    lasts: @lasts.map(days => days * 2 + 1),
    open_on: Weekday.all.filter(day => not @closed_on.has(day)),
  )
  if @is_instant and may_be_instant(gives, made.slots) { made.wait = 0 }
  if @holiday is some(days) {
    made.office.shut_on = [Holiday { month: 1, day: 4 + days * 2 }]
  }

  made.office.is_at_work = gives == :file
  made
}

pub fn Sample.situation(self) -> Situation {
  Situation {
    ways: @ways.map(it => it.to_way(sample_papers[it.gives], 0)) + [@desk.to_way(:file, 2)],
    held: @held.map(it => Holding {
      paper: sample_papers[it.paper],
      from: monday + it.arrives,
      until: it.lasts.map(days => monday + it.arrives + days),
    }),
    start: monday,
    days_off: @days_off.filter_map(it => it?.entry(14)),
  }
}

pub fn tidy_plan(situation: Situation) -> Plan? {
  :planned(found) = quickest(situation) else return none
  var plan = found
  tidy(edit plan)
  plan
}

// Each errand as "days after the start: paper it gives <- papers it brings".
pub fn outline(errands: [Errand]) -> List<Text> {
  errands.map(
    errand => "{errand.day - monday}: {errand.way.gives.name} <- {errand.brings.map(paper => paper.name).join(" ")}".trim()
  )
}

// Someone in Rondavia. She usually has a passport and a visa, since she'd mostly be stuck without.
pub data Hire {
  passport_days: u8?,
  visa_days: u8?,
  others: List<(Paper, Small, u8)>,
  ruled_out: [u8?; 3],
  arrival: Small,
  days_off: [SampleDayOff?; 3],
}

pub fn Hire.situation(self) -> Situation {
  start = monday + @arrival
  closed = @ruled_out.filter_map(at => all_ways[(try at) % (all_ways.size - 1)].id)
  others = @others.filter(it => it.0 != :file).map(((paper, weeks, days)) => {
    Holding { paper, from: start + weeks * 7, until: start + weeks * 7 + days }
  })

  told = Answers { ruled_out: closed, days_off: @days_off.filter_map(it => it?.entry(40)) }
  Situation {
    ..told.situation(all_ways, start),
    held: others + [
      held(:passport, until: @passport_days.map(days => start + days)),
      held(:visa, until: @visa_days.map(days => start + days)),
    ],
  }
}
