const needs: Needs = Map.of(
  [
    (Paper.lease, [Paper.payslip, Paper.photos]),
    (Paper.payslip, [Paper.bank_account, Paper.payslip]),
    (Paper.bank_account, [Paper.payslip, Paper.lease]),
    (Paper.visa, [Paper.visa, Paper.lease]),
  ],
  ((paper, others)) => (paper, others.list()),
)

test "the shortest circle through a paper is found, and one paper alone makes none" {
  expect circle_from(:lease, needs) == [:lease, :payslip, :bank_account]
  expect circle_from(:payslip, needs) == [:payslip, :bank_account]
  expect circle_from(:visa, needs) is none and circle_from(:photos, needs) is none
}

test "a further circle is named only for a paper that isn't named yet" {
  expect circles_among([:visa, :payslip, :bank_account, :lease], needs)
    == [[:payslip, :bank_account], [:lease, :payslip, :bank_account]]
  expect circles_among([:lease, :payslip], needs) == [[:lease, :payslip, :bank_account]]
}
