import ./samples { Sample, monday, outline, tidy_plan, way }
import ./ways { Way }

fn tidy_outline(ways: [Way]) -> List<Text> {
  outline(
    (tidy_plan(Situation { ways, held: [], start: monday }) else panic("there's no plan")).errands
  )
}

test "an errand is run as early as it can be, but not so early that its paper expires" {
  ways = [
    way(:photos, []),
    way(:medical, [], lasts: 3),
    way(:visa, [], wait: 9),
    way(:file, [[:photos], [:medical], [:visa]]),
  ]
  expect tidy_outline(ways)
    == ["0: visa <-", "0: photos <-", "6: medical <-", "9: file <- photos medical visa"]
}

test "one copy serves two errands if it can last for both" {
  ways = [
    way(:medical, [], lasts: 6),
    way(:visa, [[:medical]], wait: 5),
    way(:file, [[:visa], [:medical]]),
  ]
  expect tidy_outline(ways) == ["0: medical <-", "1: visa <- medical", "6: file <- visa medical"]
}

test "a paper that she fetches anyway stands in for one that would take another errand" {
  ways = [
    way(:translation, []),
    way(:lease, []),
    way(:tax_number, [[:lease]]),
    way(:visa, [], wait: 9),
    way(:bank_account, [[:translation, :tax_number]]),
    way(:file, [[:tax_number], [:bank_account], [:visa]]),
  ]
  expect tidy_outline(ways) == [
    "0: visa <-",
    "0: lease <-",
    "1: tax_number <- lease",
    "2: bank_account <- tax_number",
    "9: file <- tax_number bank_account visa",
  ]
}

test "a tidy plan ends at the desk, and none of its errands can be left out" (sample: Sample) {
  plan = tidy_plan(sample.situation()) else return
  expect plan.errands.find_where(errand => errand.finishes_file()) == plan.errands.size - 1
  for i in 0..plan.errands.size - 1 {
    expect not plan.situation.works(plan.errands[..i] + plan.errands[i + 1..])
  }
}
