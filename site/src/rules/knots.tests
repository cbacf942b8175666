import ./rondavia { all_ways }
import ./samples { Sample, way }

test "the circle of the brief is named in full when the ways around it are closed" {
  ways = all_ways.filter(it => it.gives is not :guarantee | :lodging_slip)
  [knot] = find_knots(ways, [:passport, :visa, :contract]) else panic("there's one knot")
  expect knot.circles() == [
    [:bank_account, :lease, :payslip],
    [:address_certificate, :lease, :payslip, :bank_account],
    [:residence_card, :lease, :payslip, :bank_account],
  ]
}

test "of all that's out of reach without a passport, only its circle is blamed" {
  [knot] = find_knots(all_ways, [:visa]) else panic("there's one knot")
  expect knot.papers() == [:passport, :birth_certificate]
  expect knot.circles() == [[:passport, :birth_certificate]]
}

test "two separate circles are both named" {
  knots = find_knots(all_ways, [])
  expect knots.map(knot => knot.circles())
    == [[[:visa, :residence_card]], [[:passport, :birth_certificate]]]
}

test "a paper with no way to it is a dead end, and not a circle" {
  [knot] = find_knots(all_ways.filter(it => it.gives != :medical), [:passport, :visa])
    else panic("there's one knot")

  // The residence card is the link between the dead end and the desk.
  expect knot.papers() == [:medical, :residence_card] and knot.circles().is_empty()
}

test "a circle can close because one paper can't fill two slots" {
  bank = way(:bank_account, [[:passport], [:passport, :payslip]])
  ways = [bank, way(:payslip, [[:bank_account]]), way(:file, [[:bank_account]])]
  [knot] = find_knots(ways, [:passport]) else panic("there's one knot")
  expect knot.lacks(bank) == [[:payslip]]
  expect knot.circles() == [[:bank_account, :payslip]]
}

test "when three slots would share one paper, each of the others is named" {
  bank = way(:bank_account, [[:passport], [:passport, :lease], [:passport, :payslip]])
  ways = [bank, way(:lease, [[:payslip]]), way(:payslip, [[:lease]]), way(:file, [[:bank_account]])]
  [knot] = find_knots(ways, [:passport]) else panic("there's one knot")
  expect knot.lacks(bank) == [[:lease, :payslip]] and knot.circles() == [[:lease, :payslip]]
}

test "a paper that could only be renewed with itself is a dead end" {
  [knot] =
    find_knots([way(:visa, [[:visa]]), way(:file, [[:visa]])], []) else panic("there's one knot")
  expect knot.papers() == [:visa] and knot.circles().is_empty()
}

test "the knots together are all that's in her way, and each paper in one would undo it" (
  sample: Sample,
) {
  situation = sample.situation()
  if not situation.ways.all(it => can_fill(it.slots, Paper.all)) { return }
  in_hand = situation.held.map(holding => holding.paper)
  knots = find_knots(situation.ways, in_hand)
  expect knots.is_empty() == within_reach(situation.ways, in_hand).has(:file)
  expect within_reach(situation.ways, in_hand + knots.flat_map(knot => knot.papers())).has(:file)
  for knot in knots {
    for paper in knot.papers() {
      expect not in_hand.has(paper)
        and within_reach(situation.ways, knot.outside + [paper]).has(:file)
    }
  }
}

test "in Rondavia, with no errand ruled out, whatever stops her is a circle" (
  in_hand: List<Paper>,
) {
  for knot in find_knots(all_ways, in_hand) { expect not knot.circles().is_empty() }
}
