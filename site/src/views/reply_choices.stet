import icons { Icon }
import widgets/shortcuts
import ../guide
import ../rules/answers { Dates, Reply }
import ../rules/copies { KnownCopy }
import ../rules/copies_form { Opener, may_be_late }
import ../rules/papers { Paper }
import ../rules/rondavia { all_ways }
import ./dates_form { DatesForm }
import ./words { day_with_year, listed, short_day }

type Choice = yes | no

// Takes her answer about one paper. `children` are the question's words, which hear the keys too.
pub view ReplyChoices(paper: Paper, children: view(), on.reply: Reply) {
  // This is none unless the form for its dates is open.
  var opened_by: Opener? = none
  var listener = shortcuts.Listener()
  live held = guide.told.copies_of(paper, all_ways)
  live late = may_be_late(paper, @held, guide.today)
  live commands = [
    shortcuts.Command { id: Choice.yes, label: "Yes", keys: "y" },
    shortcuts.Command { id: Choice.no, label: "No", keys: "n" },
  ]

  fn choose(choice: Choice) {
    match choice {
      :no => on.reply(Reply { paper })
      :yes if not paper.can_expire => on.reply(Reply { paper, dates: Dates {} })
      :yes => @opened_by = :yes
    }
  }

  <div
    class="reply"
    on.keydown={
      if @opened_by is not none or event.repeat { return }
      if @listener.press(event, @commands) is some(choice) { choose(choice) }
    }
  >
    children()
    <ReplacedVisits paper={paper}/>
    if @opened_by is some(opener) {
      if opener == :on_its_way {
        <MayBeLate it={@late} on.late={@opened_by = :late}/>
      }
      <DatesForm key={opener} paper={paper} opener={opener} held={@held} on.save={on.reply(value)}>
        <button type="button" class="ghost" on.click={@opened_by = none}>"Back"</button>
      </DatesForm>
    } else {
      <div class="choices">
        <button aria-label="Yes" aria-keyshortcuts="y" on.click={choose(:yes)}>
          <Icon name={icons.check}/> "Yes" <kbd>"Y"</kbd>
        </button>
        <button aria-label="No" aria-keyshortcuts="n" on.click={choose(:no)}>
          <Icon name={icons.x}/> "No" <kbd>"N"</kbd>
        </button>
        <button on.click={@opened_by = :on_its_way}>
          <Icon name={icons.hourglass}/> "It's on its way"
        </button>
      </div>
      <MayBeLate it={@late} on.late={@opened_by = :late}/>
    }
  </div>
}

// "It's on its way" adds a copy to the one in her hand, so this is how she takes that one back.
view MayBeLate(it: KnownCopy?, on.late) {
  held = it else return

  <p class="muted">
    if held.due is some(due) {
      "One was due on {day_with_year(due)}, so it counts as in your hand. "
    } else {
      "You said that you have one in hand. "
    }
    <button class="link" on.click={on.late()}>"That one hasn't come yet"</button>
  </p>
}

view ReplacedVisits(paper: Paper) {
  errands = guide.told.visits
    .filter(visit => visit.was_for(paper, all_ways))
    .filter_map(visit => "{(try visit.way(all_ways)).task} on {short_day(visit.date.day_number())}")

  if not errands.is_empty() {
    <p class="danger">
      "Your answer will replace what you marked as done: {listed(errands, "and")}."
    </p>
  }
}
