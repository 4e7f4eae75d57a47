// Steps that several of the page's tests take.
import test_tabs { BrowserTab, css }

pub fn figures(tab: BrowserTab) -> List<Text> { tab.texts(css(".summary dd")) }

pub fn replace_on(tab: BrowserTab, committee: Str, holder: Str, newcomer: Str) {
  tab.click("{holder} on {committee}")
  tab.click("Replace…")
  tab.type("Find a member", newcomer)
  tab.press("enter")
}

// The rows of a table that has this many columns, with bars between their cells.
pub fn rows(tab: BrowserTab, table: Str, columns: Int) -> List<Text> {
  tab.texts(css("{table} tbody td:not([colspan])"))
    .chunks(columns)
    .list()
    .map(row => row.join(" | "))
}
