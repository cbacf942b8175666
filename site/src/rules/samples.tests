// Small countries for the tests of the rules.
import ./days { Day, Weekday }
import ./papers { Paper }
import ./slots { Slot }
import ./ways { Days, Holding, Office, Way }

// January 5, 1970, so that `monday + 4` reads as a Friday.
pub const monday: Day = 4

pub fn way(
  gives: Paper,
  needs: [List<Paper>],
  wait: Days = 1,
  lasts: Days? = none,
  open_on: [Weekday] = Weekday.all,
) -> Way {
  Way {
    id: "{gives.name} in {wait} from {needs.map(slot => slot.map(paper => paper.name).join("/")).join(", ")}",
    task: "Get {gives.with_article()}",
    office: Office { name: "Office", open_on },
    slots: needs.map(accepts => Slot { label: "Proof", accepts }),
    gives,
    wait,
    lasts,
  }
}

pub fn held(paper: Paper, until: Day? = none) -> Holding { Holding { paper, from: 0, until } }
