// The dates on a paper that she holds, or has applied for, or both.
import icons { Icon }
import ../guide
import ../rules/answers { Date, Reply }
import ../rules/copies { KnownCopy }
import ../rules/copies_form { Form, Opener, as_date, given_copies }
import ../rules/days { Day }
import ../rules/papers { Paper }
import ./words { day_with_year }

// For someone who knows roughly how long she has, but not the very day.
const spans: [(Str, Int); 4] = [
  ("A week", 7), ("A month", 30), ("3 months", 90), ("A year or more", 365),
]

// `held` has all of the paper's copies. `children` are the other buttons, which go beside Save.
pub view DatesForm(
  paper: Paper,
  opener: Opener,
  held: List<KnownCopy>,
  children: view(),
  on.save: Reply,
) {
  live given = given_copies(paper, opener, held, guide.today)
  var form = Form(paper, opener, @given, guide.today)
  live has_both = @form.parts == :both

  fn save() {
    // Midnight may have passed since the page last looked.
    guide.check_the_date()
    if @form.can_save(guide.today) { on.save(@form.reply()) }
  }

  // Adding or removing a copy takes away the button that she pressed. The keys then draw the fields
  // afresh, so that one of them gets the focus.
  <form on.submit={save()}>
    if @form.has_in_hand() {
      <div class="copy" key={@has_both} role="group" aria-label="In your hand">
        if @has_both {
          <CopyHeading words="in your hand" on.remove={@form.remove_in_hand()}/>
        }
        <LastDay
          date={edit @form.held_until}
          from={guide.today}
          prefix={if @has_both { "In your hand: " } else { "" }}
          has_focus={not @form.is_focus_on_coming}
        />
      </div>
    }
    if @form.has_coming() {
      <div class="copy" key={@has_both} role="group" aria-label="On its way">
        if @has_both {
          <CopyHeading words="on its way" on.remove={@form.remove_coming()}/>
        }
        <label>
          "Arrives on"
          <input
            type="date"
            required
            autofocus={@form.is_focus_on_coming}
            value={edit @form.arrives}
          />
        </label>
        if paper.can_expire {
          <LastDay date={edit @form.expires} from={@form.arrives?.day_number() else guide.today}/>
        }
      </div>
    }
    if @form.drops_one_due_on(@given) is some(due) {
      <p class="muted">"This replaces the one that's due on {day_with_year(due)}."</p>
    }
    if @form.is_due_already(guide.today) {
      <p class="danger" role="alert">
        "The day that it arrives must be after today. A paper that has come counts as in your hand."
      </p>
    }
    if @form.is_backward() {
      <p class="danger" role="alert">"It can't expire before it arrives."</p>
    }
    if @form.can_add_other() {
      <button type="button" class="ghost small other" on.click={@form.add_other(@given)}>
        <Icon name={icons.plus}/>
        if @form.has_coming() { "I also have one in hand" } else { "I also have one on its way" }
      </button>
    }
    <footer>
      <button class="primary" disabled={not @form.can_save(guide.today)}>"Save"</button>
      children()
    </footer>
  </form>
}

view CopyHeading(words: Str, on.remove) {
  <div class="heading">
    <p class="eyebrow">"The one {words}"</p>
    <button type="button" class="link" aria-label="Remove the one {words}" on.click={on.remove()}>
      "Remove"
    </button>
  </div>
}

// A rough time left runs from the day `from`. `prefix` tells a screen reader which copy it's about.
view LastDay(edit date: Date?, from: Day, prefix: Str = "", has_focus: Bool = false) {
  <label>
    "Valid through"
    <input
      type="date"
      required
      aria-label="{prefix}Valid through"
      autofocus={has_focus}
      value={edit @date}
    />
  </label>
  <div class="spans" role="group" aria-label="Time left on it">
    for (label, days) in spans key days {
      <button
        type="button"
        class="small"
        aria-label="{prefix}{label}"
        on.click={@date = as_date(from + days)}
      >
        {label}
      </button>
    }
  </div>
}
