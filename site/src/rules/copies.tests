fn visa(due: Day?, until: Day?) -> KnownCopy { KnownCopy { due, until } }

test "of several copies in hand, or on their way, the one that lasts longest is picked" {
  held = [visa(1, 20), visa(2, 30), visa(10, 25), visa(11, 40), visa(14, 50), visa(15, 45)]
  expect copies_on(10, held) == Copies { in_hand: visa(2, 30), coming: visa(14, 50) }
  expect copies_on(10, []) == Copies {}
}

test "a copy is in hand from the day that it arrives, and still is when it has run out" {
  expect copies_on(9, [visa(10, 20)]) == Copies { coming: visa(10, 20) }
  expect copies_on(each(10, 21), [visa(10, 20)]) == Copies { in_hand: visa(10, 20) }
}

test "of two copies that never expire, the one that comes first is picked" {
  held = [visa(15, none), visa(12, none), visa(11, 99)]
  expect copies_on(10, each(held, held.reversed())).coming == visa(12, none)
}

test "a copy in hand that never expires lasts longer than any that does" {
  expect copies_on(3, [visa(none, 9), visa(none, 5)]).in_hand == visa(none, 9)
  expect copies_on(3, [visa(none, 5), visa(none, none)]).in_hand == visa(none, none)
}
