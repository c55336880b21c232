import test_tabs { css }
import ../steps { open_page }

with test_tabs

test "the help tells of inserting, deleting and bypassing" {
  set_time_limit(120s)
  tab = open_page()
  tab.press("?")
  for phrase in ["To insert a box", "closes the gap", "Bypass the box"] {
    expect tab.has_text(css("dialog"), phrase)
  }
}
