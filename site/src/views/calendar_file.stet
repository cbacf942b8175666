// Writes the errands as all-day events in an iCalendar file (RFC 5545).
import time
import ../rules/days { Day, date_of }
import ../rules/itinerary { Step }
import ./words { go_first, validity }

pub fn calendar_file(steps: [Step], now: Moment) -> Text {
  lines = ["BEGIN:VCALENDAR", "VERSION:2.0", "PRODID:-//Papers to Get Papers//EN"]
    + steps.flat_map(step => event_lines(step, now))
    + ["END:VCALENDAR"]
  lines.map(line => "{folded(line)}\r\n").join("")
}

fn event_lines(step: Step, now: Moment) -> List<Text> {
  errand = step.errand
  [
    "BEGIN:VEVENT",
    "UID:{errand.way.id}-{compact(errand.day)}@papers-to-get-papers",
    "DTSTAMP:{timestamp(now)}",
    "DTSTART;VALUE=DATE:{compact(errand.day)}",
    "DTEND;VALUE=DATE:{compact(errand.day + 1)}",
    "SUMMARY:{escaped(errand.way.task)}",
    "LOCATION:{escaped(errand.way.office.name)}",
    "DESCRIPTION:{escaped(details(step))}",
    "END:VEVENT",
  ]
}

fn details(step: Step) -> Text {
  var lines = step.proofs.map(it => "Bring: {it.holding.paper.title} ({it.label})")
  if not step.errand.finishes_file() {
    lines.push("Get: {step.errand.way.gives.title}, {validity(step.errand.way, step.errand.day)}")
  }

  // A calendar shows a day's events in any order.
  if step.comes_first_on(step.errand.day) { lines.push(go_first) }
  lines.join("\n")
}

fn compact(day: Day) -> Text { "{date_of(day)}".replace("-", "") }

// The format has no room for a fraction of a second.
fn timestamp(now: Moment) -> Text {
  "{time.format(now).first_bytes(19)}Z".replace("-", "").replace(":", "")
}

fn escaped(text: Str) -> Text {
  text.replace("\\", "\\\\").replace(";", "\\;").replace(",", "\\,").replace("\n", "\\n")
}

// A line can have 75 bytes at most, and goes on in one that begins with a space.
fn folded(line: Str) -> Text {
  first = line.first_bytes(74)
  if first.size == line.size { line } else { "{first}\r\n {folded(line[first.size..])}" }
}

test "a folded line is short, and unfolds to what it was" (words: Text) {
  line = escaped(words.replace("\r", "")).repeat(9)
  expect folded(line).split_text("\r\n").all(part => part.size <= 75)
  expect folded(line).replace("\r\n ", "") == line
}
