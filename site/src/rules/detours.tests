import ./plan { quickest }
import ./rondavia { all_ways }
import ./samples { Hire }
import ./tidy { tidy }

test "a detour brings something else in place of the paper that it avoids" (hire: Hire) {
  :planned(found) = quickest(hire.situation()) else return
  var plan = found
  tidy(edit plan)
  for detour in find_detours(plan, all_ways) {
    expect not detour.errand.brings.has(detour.circle[1])
    expect not detour.instead.is_empty()
      and detour.instead.all(paper => detour.errand.brings.has(paper))
  }
}
