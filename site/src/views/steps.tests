// Steps that several of the page's tests take.
import json
import test_tabs { BrowserTab, css, open_blank_tab, open_tab, role, wait }
import ../example
import ../rules/council { Council }

pub fn open_screen(title: Str) -> BrowserTab {
  tab = open_tab("/")
  go_to(tab, title)
  tab
}

pub fn open_board(town: Council) -> BrowserTab {
  tab = open_blank_tab()
  tab.store(:local, "council", json.encode(town))
  tab.visit("/")
  tab
}

pub fn open_allotment(town: Council) -> BrowserTab {
  tab = open_board(town)
  go_to(tab, "Allotment")
  tab
}

pub fn propose_for(town: Council) -> BrowserTab {
  tab = open_allotment(town)
  tab.click("Propose")
  tab
}

pub fn go_to(tab: BrowserTab, screen: Str) { tab.click(role(:tab, screen)) }

// The numbers at these places, written a committee at a time.
pub fn numbers(tab: BrowserTab, selector: Str, parties: Int) -> Text {
  tab.texts(css(selector)).chunks(parties).list().map(row => row.join(" ")).join("; ")
}

pub fn move_seat(tab: BrowserTab, committee: Str, from: Str, to: Str) {
  tab.type("On committee", committee)
  tab.type("From party", from)
  tab.type("To party", to)
  tab.click("Move a seat")
}

pub fn open_copy(tab: BrowserTab, contents: [u8]) {
  tab.add_file("council.json", "application/json", contents)
  tab.click("File")
  tab.click("Open a saved copy…")
  tab.drop_files(css(".drop-zone"), ["council.json"])
}

// The example isn't saved until it has been changed.
pub fn saved_in(tab: BrowserTab) -> Council {
  json.decode<Council>(tab.stored(:local, "council") else return example.town())
}

// The checks along the top of the board. Each default is what a full board with no fault reads.
pub data Checks {
  filled: Text,
  committees: Text = "Fair",
  overall: Text = "Fair",
  meetings: Text = "No clashes",
  rules: Text = "Kept",
  // It's only there while a table is in force.
  allotment: Text? = none,
}

pub fn checks(tab: BrowserTab) -> Checks {
  shown = figures_by_title(tab)
  Checks {
    filled: shown["Seats filled"],
    committees: shown["Committee balance"],
    overall: shown["Overall balance"],
    meetings: shown["Meetings"],
    rules: shown["Council's rules"],
    allotment: shown.get("Allotment"),
  }
}

// Committee balance, and then overall balance.
pub fn balances(tab: BrowserTab) -> (Text, Text) {
  shown = checks(tab)
  (shown.committees, shown.overall)
}

pub fn first_choices(tab: BrowserTab) -> Text { figures_by_title(tab)["First choices granted"] }

fn figures_by_title(tab: BrowserTab) -> Map<Text, Text> {
  Map.of(tab.texts(css(".summary :is(dt, dd)")).chunks(2).list(), it => (it[0], it[1]))
}

pub fn replace_on(tab: BrowserTab, committee: Str, holder: Str, newcomer: Str) {
  tab.click("{holder} on {committee}")
  tab.click("Replace…")
  tab.type("Find a member", newcomer)
  tab.press("enter")
}

// The rows of a table that has this many columns, with bars between their cells.
pub fn rows(tab: BrowserTab, table: Str, columns: Int) -> List<Text> {
  tab.texts(css("{table} tbody td:not([colspan])"))
    .chunks(columns)
    .list()
    .map(row => row.join(" | "))
}

// The pointer stays where it is, so the second click falls on whatever is there by then.
pub fn click_twice(tab: BrowserTab, target: Str, gap: Duration) {
  tab.hover(target)
  for pause in [gap, 1s] {
    tab.pointer_down()
    tab.pointer_up()
    wait(pause)
  }
}

// What the Allotment screen points out about the table.
pub fn remarks(tab: BrowserTab) -> List<Text> { tab.texts(css(".remarks li")) }

// No field for a size or a strength takes any of these.
pub const impossible_numbers: List<Text> = ["", "two", "2.5", "-1", "1000"]

pub fn add_party(tab: BrowserTab, name: Str, strength: Int) {
  tab.type("New party", name)
  tab.type("Councilors with a vote", "{strength}")
  tab.press("enter")
}
