import test_tabs { BrowserTab, css, wait }
import ../steps { drag, enter, open_example, select, thumbnail }

with test_tabs

fn work_done(tab: BrowserTab) -> Text { tab.texts(css(".effort")).join("") }

test "the page redraws only what's downstream of an edit" {
  tab = open_example("Houndstooth")
  select(tab, 8)

  // Blend 8 feeds Light 9, which feeds the final tile.
  enter(tab, "Amount, exactly", "60")
  expect work_done(tab) == "Redrew 3 of 10 boxes"
  drag(tab, "#box-8", "#board")
  expect work_done(tab) == "Redrew 0 of 10 boxes"

  // Only Noise 6 is random, and it feeds Blend 8.
  enter(tab, "Seed", "99")
  expect work_done(tab) == "Redrew 4 of 10 boxes"
}

test "after edits that come faster than the workers, every picture shows the last one" {
  set_time_limit(120s)
  tab = open_example("Walnut")
  select(tab, 5)
  pause = each(0ms, 90ms, 265ms)
  for color in ["#ff0000", "#0000ff"] {
    for number in 1..=3 {
      tab.type("Color {number}", color)
      wait(pause)
    }
  }

  // The preview shows the draft at first, and then the sharp picture.
  for delay in [50ms, 1s] {
    wait(delay)
    previewed = tab.color_at(css(".grid canvas"), 50.0, 50.0)
    expect previewed == thumbnail(tab, 0) and (previewed.r, previewed.b) == (0, 255)
  }
}
