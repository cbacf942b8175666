// The dates on a paper that she holds, or has applied for, or both.
import icons { Icon }
import ../guide
import ../rules/answers { Date, Dates, Reply }
import ../rules/copies { Copies }
import ../rules/days { Day, date_of }
import ../rules/papers { Paper }
import ./words { day_with_year }

// For someone who knows roughly how long she has, but not the very day.
const spans: [(Str, Int); 4] = [
  ("A week", 7), ("A month", 30), ("3 months", 90), ("A year or more", 365),
]

fn as_date(day: Day?) -> Date? { Date.of(date_of(try day)) }

// `is_coming` says which copy she began with. `children` are the other buttons, which go beside
// Save.
pub view DatesForm(paper: Paper, given: Copies, is_coming: Bool, children: view(), on.save: Reply) {
  // "Yes" about her only copy, which was on its way, means that it has come.
  var held_until: Date? = as_date((given.in_hand else given.coming)?.until)

  // The page can't know when a late paper will come, so she has to say.
  var arrives: Date? = if given.coming?.due is some(due) and due > guide.today {
    as_date(due)
  } else {
    none
  }

  var expires: Date? = as_date(given.coming?.until)
  var has_in_hand = not is_coming or given.in_hand is not none
  var has_coming = is_coming or (given.in_hand is not none and given.coming is not none)
  var is_focus_on_coming = is_coming

  live has_both = @has_in_hand and @has_coming
  live is_backward =
    @has_coming and @arrives is some(first) and @expires is some(last) and last < first
  live is_due_already = not reply().can_be_saved_on(guide.today)
  live can_save = not @is_backward
    and not @is_due_already
    and (not @has_in_hand or @held_until is not none)
    and (not @has_coming
      or (@arrives is not none and (@expires is not none or not paper.can_expire)))

  fn reply() -> Reply {
    coming = Dates { arrives: @arrives, expires: if paper.can_expire { @expires } else { none } }
    if not @has_in_hand { return Reply { paper, dates: coming } }
    Reply {
      paper,
      dates: Dates { expires: @held_until },
      renewal: if @has_coming { coming } else { none },
    }
  }

  fn save() {
    // Midnight may have passed since the page last looked.
    guide.check_the_date()
    if @can_save { on.save(reply()) }
  }

  fn add_other() {
    // That date was borrowed from the copy on its way, which turns out to be another one.
    if given.in_hand is none and @held_until == as_date(given.coming?.until) { @held_until = none }
    @is_focus_on_coming = @has_in_hand and @held_until is not none
    @has_in_hand = true
    @has_coming = true
  }

  fn keep_only(is_the_coming_one: Bool) {
    @is_focus_on_coming = is_the_coming_one
    @has_in_hand = not is_the_coming_one
    @has_coming = is_the_coming_one
  }

  // Adding or removing a copy takes away the button that she pressed. The keys then draw the fields
  // afresh, so that one of them gets the focus.
  <form on.submit={save()}>
    if @has_in_hand {
      <div class="copy" key={@has_both} role="group" aria-label="In your hand">
        if @has_both {
          <CopyHeading words="in your hand" on.remove={keep_only(true)}/>
        }
        <LastDay
          date={edit @held_until}
          from={guide.today}
          prefix={if @has_both { "In your hand: " } else { "" }}
          has_focus={not @is_focus_on_coming}
        />
      </div>
    }
    if @has_coming {
      <div class="copy" key={@has_both} role="group" aria-label="On its way">
        if @has_both {
          <CopyHeading words="on its way" on.remove={keep_only(false)}/>
        }
        <label>
          "Arrives on"
          <input type="date" required autofocus={@is_focus_on_coming} value={edit @arrives}/>
        </label>
        if paper.can_expire {
          <LastDay date={edit @expires} from={@arrives?.day_number() else guide.today}/>
        }
      </div>
    } else if given.coming?.due is some(due) {
      <p class="muted">"This replaces the one that's due on {day_with_year(due)}."</p>
    }
    if @is_due_already {
      <p class="danger" role="alert">
        "The day that it arrives must be after today. A paper that has come counts as in your hand."
      </p>
    }
    if @is_backward {
      <p class="danger" role="alert">"It can't expire before it arrives."</p>
    }
    if paper.can_expire and not @has_both {
      <button type="button" class="ghost small other" on.click={add_other()}>
        <Icon name={icons.plus}/>
        if @has_coming { "I also have one in hand" } else { "I also have one on its way" }
      </button>
    }
    <footer>
      <button class="primary" disabled={not @can_save}>"Save"</button>
      children()
    </footer>
  </form>
}

view CopyHeading(words: Str, on.remove) {
  <div class="heading">
    <p class="eyebrow">"The one {words}"</p>
    <button type="button" class="link" aria-label="Remove the one {words}" on.click={on.remove()}>
      "Remove"
    </button>
  </div>
}

// A rough time left runs from the day `from`. `prefix` tells a screen reader which copy it's about.
view LastDay(edit date: Date?, from: Day, prefix: Str = "", has_focus: Bool = false) {
  <label>
    "Valid through"
    <input
      type="date"
      required
      aria-label="{prefix}Valid through"
      autofocus={has_focus}
      value={edit @date}
    />
  </label>
  <div class="spans" role="group" aria-label="Time left on it">
    for (label, days) in spans key days {
      <button
        type="button"
        class="small"
        aria-label="{prefix}{label}"
        on.click={@date = as_date(from + days)}
      >
        {label}
      </button>
    }
  </div>
}
