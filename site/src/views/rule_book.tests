import test_tabs { BrowserTab, css, open_tab }
import ../visitor { headline, newcomer }

with test_tabs

test "the rule book lists every way, and can be searched" {
  tab = open_tab("/")
  tab.click("Rule book")
  expect tab.count(css(".paper")) == all_ways.size
  tab.type("Search the rules", "postal")
  tab.press("enter")
  expect tab.texts(css("tbody li"))
    == ["Identity: passport or residence card", "Tax: tax number", "Sponsor: employer's guarantee"]
  expect tab.is_visible("Open Mon–Sat") and tab.is_visible("12 days") and tab.is_visible("No limit")
}

test "her plan is still there after a look at the rules" {
  tab = newcomer()
  tab.click("Rule book")
  expect headline(tab) == "The rule book of Rondavia"
  tab.click("Guide")
  expect headline(tab) == "Monday, March 29, 2027"
}

test "the rule book lists the holidays" {
  tab = open_tab("/")
  tab.click("Rule book")
  expect tab.has_text(
    css(".holidays"),
    "is shut on January 1, May 1, June 14, December 25 and December 26 of every year.",
  )
}

test "photos and the contract are handed over on the spot, and the guarantee isn't" {
  tab = open_tab("/")
  tab.click("Rule book")
  (task, wait_and_validity) = each(
    ("Have photos taken", "On the spot 180 days"),
    ("Sign the work contract", "On the spot No limit"),
    ("Ask for an employer's guarantee", "2 days 21 days"),
  )
  rows = tab.texts(css("tbody tr")).filter(row => row.contains(task))
  expect rows.map(row => row.ends_with(wait_and_validity)) == [true]
}

fn search(words: Str) -> BrowserTab {
  tab = open_tab("/")
  tab.click("Rule book")
  tab.type("Search the rules", words)
  tab.press("enter")
  tab
}

fn tasks(tab: BrowserTab) -> List<Text> { tab.texts(css(".paper small")) }

test "the name of a proof finds just the errands that ask for it" {
  searches: List<(Text, List<Text>)> = [
    ("Sponsor", ["Open a postal bank account", "Rent a home on a guarantee"]),
    ("Likeness", ["Apply for a new passport", "Apply for a residence card"]),
    ("Lawful entry", ["Extend the entry visa", "Apply for a residence card"]),
    ("Second identity", ["Open a bank account"]),
  ]
  (words, found) = each(searches)
  expect tasks(search(words)) == found
}

test "the name of a paper finds the errands that get it or take it" {
  expect tasks(search("guarantee")) == [
    "Ask for an employer's guarantee",
    "Open a postal bank account",
    "Rent a home on a guarantee",
  ]
}

test "whatever a row shows as its paper, its errand or a line under Bring, a search for it finds" {
  set_time_limit(120s)
  tab = search("")
  rows = List.filled_by(all_ways.size, i => {
    (tasks(tab)[i], tab.texts(css("tbody tr:nth-child({i + 1}) :is(.paper b, .paper small, li)")))
  })

  expect rows.all(((_, lines)) => lines.size >= 3)

  var missed = List<Text>()
  for words in Set.of(rows.flat_map(((_, lines)) => lines.flat_map(line => [
    line,
    "{line.cut(':').0}",
  ]))) {
    tab.type("Search the rules", words)
    tab.press("enter")
    found = tasks(tab)
    if rows.any(
      ((task, lines)) => lines.any(line => line.contains(words)) and not found.has(task)
    ) {
      missed.push(words)
    }
  }

  expect missed == []
}

test "finishing the file has no wait, and the guesthouse is open every day" {
  expect search("Finish the file").texts(css("tbody tr"))[0].ends_with("None No limit")
  expect search("Station Guesthouse").is_visible("Open every day")
}

test "sorted by wait, finishing the file comes with the errands that have none" {
  tab = search("")
  tab.click(css("th button", text: "Wait"))
  expect tasks(tab)[..4] == [
    "Sign the work contract",
    "Have photos taken",
    "Finish the file",
    "Ask for an employer's guarantee",
  ]
  expect tasks(tab).last() == "Apply for a new passport"
}

test "a search that finds nothing says so" {
  tab = search("marriage")
  expect tasks(tab) == [] and tab.is_visible("No results")
}
