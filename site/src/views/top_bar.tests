import test_tabs { css, open_tab }
import ../steps { enter }

with test_tabs

test "a seed that's refused says what a seed may be, and changes nothing" {
  set_time_limit(120s)
  tab = open_tab("/")
  tab.type("Seed", "abc")
  tab.press(each("enter", "tab"))
  expect tab.is_visible("A seed is a whole number from 0 to 999999.")
  for typed in ["abc", "12abc", "", "-1", "1.5", "1,5", "1000000"] {
    enter(tab, "Seed", typed)
    expect tab.value("Seed") == "7" and tab.is_disabled("Undo")
  }
}

test "a seed may be written as people write numbers" {
  set_time_limit(120s)
  tab = open_tab("/")
  for (typed, seed) in [("999,999", "999999"), (" 0 ", "0"), ("+5", "5"), ("１３", "13")] {
    enter(tab, "Seed", typed)
    expect tab.value("Seed") == seed and not tab.has_text(css("body"), "A seed is")
  }
}
