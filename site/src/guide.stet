// The page's state: her answers, which are saved in the browser, and the advice that follows.
import locale
import storage
import time
import widgets/toasts
import ./rules/answers { Answers, Date, Reply, Visit }
import ./rules/days { Day, date_of }
import ./rules/days_off { DayOff }
import ./rules/doubts { mark_done }
import ./rules/examples { Example }
import ./rules/rondavia { all_ways }
import ./rules/verdict { verdict_for }
import ./rules/ways { Way }

// Once another tab has saved something, undoing a fresh start here would erase it.
live saved = storage.slot("answers", Answers {}, on.outside_change: start_over.stop())

pub var today = local_day()

pub live told = @saved.value
pub live situation = @told.situation(all_ways, @today)
pub live verdict = verdict_for(@told, all_ways, @today)
pub live has_first_day_passed = @told.first_day is some(first) and first.day_number() < @today

fn local_day() -> Day {
  now = Clock.now()
  (locale.local_date(now) else time.date(now)).day_number()
}

pub fn check_the_date() {
  if local_day() != @today { @today = local_day() }
}

// A tab that's left open overnight mustn't go on offering yesterday's errands.
task follow_the_calendar {
  loop {
    await sleep(1m)
    check_the_date()
  }
}

pub fn set_first_day(day: Date) { @saved.change(it => it.first_day = day) }

pub fn open_example(example: Example) {
  first_day = Date.of(date_of(@today)) else panic("the device's clock is far off")
  @saved.set(example.answers(first_day))
}

// Every form saves its reply through this.
pub fn record(reply: Reply) {
  if not reply.can_be_saved_on(@today) { panic("a copy on its way has to be due after today") }
  @saved.change(it => it.record(reply, all_ways))
}

pub fn take_back_last_reply() {
  @saved.change(it => { _ = it.replies.pop() })
}

pub fn rule_out(way_id: Text) {
  @saved.change(it => {
    if not it.ruled_out.has(way_id) { it.ruled_out.push(way_id) }
  })
}

pub fn allow(way_id: Text) { @saved.change(it => it.ruled_out.retain(id => id != way_id)) }

// Returns false if her answers rule the errand out, and she has to be warned first.
pub fn add_visit(way: Way, date: Date, is_warned: Bool) -> Bool {
  @saved.change(it => mark_done(edit it, all_ways, way, date, is_warned))
}

pub fn remove_visit(visit: Visit) {
  @saved.change(it => it.visits.retain(other => other != visit))
}

pub fn save_day_off(entry: DayOff, replacing: DayOff?) {
  @saved.change(it => {
    if replacing is some(earlier) { it.remove_day_off(earlier) }
    it.add_day_off(entry)
  })
}

pub fn remove_day_off(entry: DayOff) { @saved.change(it => it.remove_day_off(entry)) }

pub action start_over() {
  overlap if running

  before = copy @told
  @saved.set(Answers {})
  if await toasts.show_with_button("Your answers were cleared.", "Undo") { @saved.set(before) }
}
