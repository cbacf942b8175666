import time

test "each example turns out as its story says, on any day of the week" {
  today = Date.of(time.Date.of(2027, 3, each(1..=7)) else panic("it's in March"))
    else panic("it's in range")
  example = each(Example.all)
  told = example.answers(today)
  match advice_for(told, all_ways, today.day_number()) {
    :go(plan) => {
      expect example != :no_way_in
      expect plan.errands.any(errand => errand.way.gives == :visa) == (example == :short_visa)
      expect plan.errands.any(errand => errand.brings.has(:host_letter))
        == (example == :with_a_cousin)
    }
    other => expect example == :no_way_in and other is :stuck(_, _)
  }
}
