const identity = Slot { label: "Identity", accepts: [:residence_card, :passport] }
const right_to_work = Slot { label: "Right to work", accepts: [:residence_card] }

test "one paper doesn't fill two slots, though both accept it" {
  expect not can_fill([identity, right_to_work], [:residence_card])
  expect not fills([:residence_card, :residence_card], [identity, right_to_work])
}

test "a paper is saved for the slot that has no other" {
  found = fillings([identity, right_to_work], [:residence_card, :passport])
  expect found == [[:passport, :residence_card]]
}

test "a filling needs an accepted paper in every slot" {
  expect fills([:passport, :residence_card], [identity, right_to_work])
  expect not fills([:residence_card, :passport], [identity, right_to_work])
  expect not fills([:passport], [identity, right_to_work])
}

test "an office that asks for nothing is satisfied by empty hands" { expect can_fill([], []) }
