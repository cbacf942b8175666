// The dates on a paper that she holds, or has applied for.
import ../guide
import ../rules/answers { Date, Dates }
import ../rules/days { date_of }
import ../rules/papers { Paper }

// For someone who knows roughly how long she has, but not the very day.
const spans: [(Str, Int); 4] = [
  ("A week", 7), ("A month", 30), ("3 months", 90), ("A year or more", 365),
]

// `children` are the other buttons, which go beside Save.
pub view DatesForm(paper: Paper, given: Dates, is_coming: Bool, children: view(), on.save: Dates) {
  var arrives: Date? = given.arrives
  var expires: Date? = given.expires
  live dates = Dates {
    arrives: if is_coming { @arrives } else { none },
    expires: if paper.can_expire { @expires } else { none },
  }

  live is_complete =
    (@arrives is not none or not is_coming) and (@expires is not none or not paper.can_expire)
  live is_backward = @dates.arrives is some(first) and @dates.expires is some(last) and last < first

  fn set_span(days: Int) {
    from = @dates.arrives?.day_number() else guide.today
    @expires = Date.of(date_of(from + days))
  }

  <form on.submit={if @is_complete and not @is_backward { on.save(@dates) }}>
    if is_coming {
      <label>"Arrives on" <input type="date" required autofocus value={edit @arrives}/></label>
    }
    if paper.can_expire {
      <label>
        "Valid through"
        <input type="date" required autofocus={not is_coming} value={edit @expires}/>
      </label>
      <div class="spans" role="group" aria-label="Time left on it">
        for (label, days) in spans key days {
          <button type="button" class="small" on.click={set_span(days)}>{label}</button>
        }
      </div>
    }
    if @is_backward {
      <p class="danger" role="alert">"It can't expire before it arrives."</p>
    }
    <footer>
      <button class="primary" disabled={not @is_complete or @is_backward}>"Save"</button>
      children()
    </footer>
  </form>
}
