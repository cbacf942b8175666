import ../visitor { in_days }

const today: Day = in_days(0).day_number()

// Its days are counted from today.
fn known(due: Int?, until: Int?) -> KnownCopy {
  KnownCopy { due: due.map(days => today + days), until: until.map(days => today + days) }
}

fn opened(opener: Opener, held: [KnownCopy], paper: Paper = :visa) -> Form {
  Form(paper, opener, given_copies(paper, opener, held, today), today)
}

// What the three fields hold, in days from today.
fn Form.fields(self) -> List<Int?> {
  [@held_until, @arrives, @expires].map(date => date.map(it => it.day_number() - today))
}

test "the form opens with the copy that she spoke of, and with the other if she has both" {
  (in_hand, coming) = (known(none, 9), known(5, 30))
  holdings: List<List<KnownCopy>> = [[], [in_hand], [coming], [in_hand, coming]]
  expect holdings.map(held => opened(:yes, held).parts) == [:in_hand, :in_hand, :in_hand, :both]
  expect holdings.map(held => opened(:on_its_way, held).parts) == [:coming, :both, :coming, :both]
  expect opened(each(Opener.all), [in_hand, coming]).fields() == [9, 5, 30]
}

test "the copy that's late is the one that was due last, and she keeps the best of the others" {
  held = [known(-9, -5), known(-8, 80), known(-2, 20)]
  expect given_copies(:visa, :late, held, today)
    == Copies { in_hand: known(-8, 80), coming: known(-2, 20) }
  expect opened(:late, held).fields() == [80, none, 20]
  expect may_be_late(:visa, held, today + each(-3, 81)) is none
}

test "a paper that can't expire has one copy, which is never called late" {
  held = [known(none, none), known(6, none), known(4, none)]
  form = opened(:on_its_way, held, paper: :contract)
  expect form.reply() == Reply { paper: :contract, dates: Dates { arrives: in_days(4) } }
  expect form.can_save(today) and not form.can_add_other()
  expect may_be_late(:contract, held[..1], today) is none
}

test "a last day that was borrowed from the copy on its way is given back, and any other is kept" {
  given = Copies { coming: known(5, 30) }
  var form = Form(:visa, :yes, given, today)
  expect form.fields() == [30, 5, 30] and form.drops_one_due_on(given) == today + 5
  typed = each(30, 9)
  form.held_until = in_days(typed)
  form.add_other(given)
  expect form.fields() == [if typed == 9 { some(9) } else { none }, 5, 30]
  expect form.is_focus_on_coming == (typed == 9) and form.drops_one_due_on(given) is none
}

test "a copy that's removed isn't saved, and has its dates again if she adds it back" {
  given = Copies { in_hand: known(none, 30), coming: known(5, 30) }
  (in_hand, coming) =
    (Dates { expires: in_days(30) }, Dates { arrives: in_days(5), expires: in_days(30) })
  var form = Form(:visa, :yes, given, today)
  form.remove_in_hand()
  expect form.reply() == Reply { paper: :visa, dates: coming }
  form.add_other(given)
  form.remove_coming()
  expect form.reply() == Reply { paper: :visa, dates: in_hand }
  form.add_other(given)
  expect form.reply() == Reply { paper: :visa, dates: in_hand, renewal: coming }
}

test "a copy on its way needs a day after today, and a last day that's no sooner" {
  (arrives, expires) = (each(none, some(0), some(1), some(2)), each(none, some(1)))
  var form = opened(:on_its_way, [])
  form.arrives = arrives.map(days => in_days(days))
  form.expires = expires.map(days => in_days(days))
  expect form.can_save(today) == (arrives == 1 and expires == 1)
  expect form.is_due_already(today) == (arrives == 0)
  expect form.is_backward() == (arrives == 2 and expires == 1)
}
