// Steps that several of the page's tests take.
import test_tabs { BrowserTab, css }

pub fn figures(tab: BrowserTab) -> List<Text> { tab.texts(css(".summary dd")) }

pub fn replace_on(tab: BrowserTab, committee: Str, holder: Str, newcomer: Str) {
  tab.click("{holder} on {committee}")
  tab.click("Replace…")
  tab.type("Find a member", newcomer)
  tab.press("enter")
}
