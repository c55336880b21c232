import test_tabs { BrowserTab, TestColor, css, role, wait }
import ../steps {
  drag, enter, guaranteed, open_example, open_on_touch_screen, open_page, select, thumbnail,
  verdict,
}
import ../texture/kind { Kind }

with test_tabs

test "a setting that spoils the repeat is named at once, and undoing it brings the guarantee back" {
  tab = open_example("Old wall")
  select(tab, 3)
  enter(tab, "Rows, exactly", "7")
  expect verdict(tab) == "Bricks 3 breaks the guarantee."
  expect tab.has_text(css(".flaw"), "It staggers an odd number of rows (7), so its top and bottom")
  tab.click("Undo")
  expect verdict(tab) == guaranteed and tab.value("Rows") == "8"
  tab.click("Redo")
  tab.click("Mend this box")
  expect verdict(tab) == guaranteed
}

test "one row of Bricks isn't blamed, but three are, even at a full stagger" {
  tab = open_example("New texture")
  tab.click("Add Bricks")
  drag(tab, "#outlet-2", "#box-0")
  select(tab, 2)
  enter(tab, "Columns, exactly", "5")
  enter(tab, "Rows, exactly", "1")
  for stagger in ["0", "50", "100"] {
    enter(tab, "Stagger, exactly", stagger)
    expect verdict(tab) == guaranteed
  }

  enter(tab, "Rows, exactly", "3")
  expect verdict(tab) == "Bricks 2 breaks the guarantee."
}

test "the keyboard can find out what each box's tooltip says" {
  tab = open_example("Dunes with a seam")
  expect tab.count(css("#board [data-tip]")) == 6
  for id in 0..6 {
    tab.focus(css("#box-{id}"))
    tip = tab.attribute(css("#box-{id} [data-tip]"), "data-tip") else panic("it has a tooltip")
    expect tip == (if id == 2 { "Repeats cleanly" } else { "May have a seam from Stripes 1" })
    expect tab.has_text(css("#settings"), tip)
  }
}

test "a number that's too large is brought within the limits, and words change nothing" {
  tab = open_page()
  select(tab, 2)
  for _ in 0..2 {
    enter(tab, "Layers, exactly", "99")
    expect tab.value("Layers, exactly") == "6"
  }

  enter(tab, "Layers, exactly", "many")
  expect tab.value("Layers") == "6"
}

test "a number that's left half typed goes to its own box, and not to the next one selected" {
  tab = open_page()
  select(tab, 2)
  tab.type("Columns, exactly", "9")
  select(tab, 8)
  expect tab.value("Columns") == "12"
  select(tab, 2)
  expect tab.value("Columns") == "9"
}

type Departure = tap_a_box | drag_a_box | tap_the_board | add_a_box | turn_the_tablet

fn half_typed_on_a_tablet() -> BrowserTab {
  tab = open_on_touch_screen(width: 1180, height: 740)
  tab.tap(css("#box-2 header"))
  tab.type("Columns, exactly", "9")
  tab
}

test "a number that's left half typed is kept, whatever takes its field away" {
  set_time_limit(240s)
  tab = half_typed_on_a_tablet()
  match each(Departure.all) {
    :tap_a_box => tab.tap(css("#box-8 header"))
    :drag_a_box => {
      tab.finger_down(css("#box-8"), 40.0, 10.0)
      tab.finger_move(css("#box-8"), 40.0, 50.0)
      tab.finger_up()
    }
    :tap_the_board => {
      tab.finger_down(css("#board"), 400.0, 8.0)
      tab.finger_up()
    }
    :add_a_box => tab.tap("Add Dots")
    :turn_the_tablet => tab.resize(740, 1180)
  }

  wait(1s)
  tab.tap(css("#box-2 header"))
  expect tab.value("Columns") == "9"
}

test "each drag of a slider is one step to undo" {
  tab = open_page()
  select(tab, 4)
  var amounts = List<Text>()
  for start in [60.0, 120.0] {
    tab.point_at("Amount", start, 8.0)
    tab.pointer_down()
    for step in [10.0, 20.0] { tab.point_at("Amount", start + step, 8.0) }
    tab.pointer_up()
    amounts.push(tab.value("Amount"))
  }

  tab.click("Undo")
  expect tab.value("Amount") == amounts[0] and amounts[0] != amounts[1]
  tab.click("Undo")
  expect tab.value("Amount") == "16" and tab.is_disabled("Undo")
}

test "the colors that are chosen reach the final tile" {
  tab = open_example("Walnut")
  select(tab, 5)
  tab.click("Remove color 2")
  expect tab.is_disabled("Remove color 1")
  tab.type("Color 1", "#1080f0")
  tab.type("Color 2", "#1080f0")
  tab.click("Add a color")
  wait(1s)
  expect tab.value("Place of color 3") == "50"
  expect thumbnail(tab, 0) == TestColor { r: 0x10, g: 0x80, b: 0xf0, a: 255 }
}

test "another seed gives other pixels, and the first seed gives the first ones again" {
  tab = open_page()
  before = thumbnail(tab, 0)
  tab.click("Try another seed")
  wait(1s)
  expect thumbnail(tab, 0) != before
  enter(tab, "Seed", "7")
  expect thumbnail(tab, 0) == before
  enter(tab, "Seed", "-1")
  expect thumbnail(tab, 0) == before
}

test "each switch is beside its label, in line with that of Bypass" {
  set_time_limit(120s)
  tab = open_example("New texture")
  var lefts = Set<Text>()
  for (kind, label) in [
    ("Blur", "Bypass"), ("Dots", "Staggered"), ("Levels", "Inverted"), ("Gradient", "Mirrored"),
  ] {
    tab.click("Add {kind}")
    words = tab.bounding_box(css(".control > span", text: label))
    switch = tab.bounding_box(role(:switch, label))
    expect switch.x >= words.x + words.width
    expect (switch.y + switch.height / 2.0 - words.y - words.height / 2.0).abs() < 2.0
    lefts.add(switch.x.to_fixed(0))
  }

  expect lefts.size == 1
}

test "every slider goes to both of its ends, and moves no other" {
  set_time_limit(240s)
  tab = open_example("New texture")
  for kind in Kind.all.filter(it => it != :output) {
    tab.click("Add {kind.label}")
    labels = tab.texts(css(".control:has([type=range]) > span"))
    var expected = labels.map(label => tab.value(label))
    for index, label in labels {
      for end in ["max", "min"] {
        expected[index] = tab.attribute(label, end) else panic("a slider has two ends")
        tab.type(label, expected[index])
        expect labels.map(other => tab.value("{other}, exactly")) == expected
      }
    }
  }
}
