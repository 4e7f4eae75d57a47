// Steps that several of the page's tests take.
import test_tabs { BrowserTab, css, open_tab, role }

pub fn open_screen(title: Str) -> BrowserTab {
  tab = open_tab("/")
  tab.click(role(:tab, title))
  tab
}

pub fn figures(tab: BrowserTab) -> List<Text> { tab.texts(css(".summary dd")) }

pub fn replace_on(tab: BrowserTab, committee: Str, holder: Str, newcomer: Str) {
  tab.click("{holder} on {committee}")
  tab.click("Replace…")
  tab.type("Find a member", newcomer)
  tab.press("enter")
}

// The rows of a table that has this many columns, with bars between their cells.
pub fn rows(tab: BrowserTab, table: Str, columns: Int) -> List<Text> {
  tab.texts(css("{table} tbody td:not([colspan])"))
    .chunks(columns)
    .list()
    .map(row => row.join(" | "))
}
