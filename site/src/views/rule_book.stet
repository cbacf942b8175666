import fields
import extra/data_table
import ../rules/papers { Paper }
import ../rules/rondavia { all_ways, holidays }
import ../rules/ways { Way }
import ./paper_icon { PaperIcon }
import ./words { holiday_name, listed, opening_days }

// A way, in the plain fields that the table searches and sorts by.
pub data Rule {
  id: Text,
  paper: Text,
  task: Text,
  office: Text,
  bring: Text,
  wait: Int,
  lasts: Int?,
}

pub Rule is fields.Fields

const no_papers = "No papers"

// The search only sees these fields, so `bring` has all that its cell shows.
fn rule_for(way: Way) -> Rule {
  Rule {
    id: way.id,
    paper: way.gives.title,
    task: way.task,
    office: way.office.name,
    bring: if way.slots.is_empty() {
      no_papers
    } else {
      way.slots.map(slot => "{slot.label}: {choices(slot.accepts)}").join("; ")
    },
    wait: way.stated_wait() else 0,
    lasts: way.lasts,
  }
}

fn choices(papers: [Paper]) -> Text { listed(papers.map(paper => paper.noun()), "or") }

fn wait_in_words(way: Way) -> Text {
  days = way.stated_wait() else return "None"
  if way.is_instant() { "On the spot" } else { days.with_noun("day", "days") }
}

pub view RuleBook() {
  live columns = [
    data_table.column("paper", "To get", also_shows: ["task"]),
    data_table.column("office", "Go to"),
    data_table.column("bring", "Bring", sortable: false),
    data_table.column("wait", "Wait", numeric: true, searchable: false),
    data_table.column("lasts", "Valid for", numeric: true, searchable: false),
  ]
  live table = data_table.table(all_ways.map(rule_for), it => it.id, @columns)

  <div class="chapters">
    <header class="stack">
      <h1>"The rule book of Rondavia"</h1>
      <p>
        "Every line under “Bring” takes a separate paper, which has to be valid on the day. A paper "
        "that's handed over on the spot can be shown that same day. Waits are in calendar days, and the "
        "other papers come by courier on any day of the week. No office issues a driving license or a "
        "host's letter."
      </p>
      <p class="holidays">
        <strong>"Holidays. "</strong>
        "Every office but the guesthouse, the onboarding desk included, is shut on "
        "{listed(holidays.map(holiday_name), "and")} of every year. A holiday on a weekend isn't "
        "moved. Waits and expiry run on through holidays."
      </p>
    </header>
    <div class="sheet stack">
      <data_table.Search table={@table} label="Search the rules"/>
      <data_table.Table table={@table} label="Rules">
        view cell(it, field) {
          way = all_ways.first_where(way => way.id == it.id) else return
          <Cell way={way} field={field}/>
        }
      </data_table.Table>
    </div>
  </div>
}

view Cell(way: Way, field: Str) {
  match field {
    "paper" => <div class="paper">
      <PaperIcon paper={way.gives}/>
      <div><b>{way.gives.title}</b> <small>{way.task}</small></div>
    </div>
    "office" => <div>{way.office.name} <small>"Open {opening_days(way.office)}"</small></div>
    "bring" => <ul>
      if way.slots.is_empty() { <li>{no_papers}</li> }
      for i, slot in way.slots key i { <li><i>"{slot.label}: "</i> {choices(slot.accepts)}</li> }
    </ul>
    "wait" => { {wait_in_words(way)} }
    else => if way.lasts is some(days) { {days.with_noun("day", "days")} } else { "No limit" }
  }
}
