// Steps and questions that the page tests share.
import test_tabs { BrowserTab, css, open_blank_tab, wait }

pub fn open_page() -> BrowserTab {
  tab = open_blank_tab()
  tab.resize(1440, 900)
  tab.visit("/")
  wait(1s)
  tab
}

pub fn open_example(name: Str) -> BrowserTab {
  tab = open_page()
  tab.click("Examples")
  tab.click(name)
  wait(1s)
  tab
}

pub const guaranteed = "Guaranteed to repeat without a seam."

pub fn verdict(tab: BrowserTab) -> Text { tab.texts(css(".verdict strong, .verdict p")).join(" ") }
