import test_tabs { BrowserTab, becomes_true, css }
import ../testing/browsing { open_farm, tab_to }
import ../testing/farms { single }
import ../testing/panel { is_uncovered, lies_between }

with test_tabs

const last_spared = ".spares li:last-child"
const first_home = "tr:has([aria-label='Minutes allowed at House 1']) .minutes"

// Moves the stop that spares 30 homes by two minutes, which puts House 1 over.
fn move_stop(scrolled: F64 = 0.0) -> BrowserTab {
  tab = open_farm(single())
  tab.resize(1280, 720)
  tab.scroll_by(css(".verdict"), 0.0, scrolled)
  tab.click("T1 stop 11:35–12:38")
  expect tab.count(css(".spares li")) == 30
  for _ in 0..2 { tab.press("right") }
  tab
}

fn shows_headline_and_stop(tab: BrowserTab) -> Bool {
  top = tab.bounding_box(css("#details")).y
  tab.texts(css(".verdict")) == ["1 home is over its daily allowance"]
    and is_uncovered(tab, css(".verdict"))
    and tab.texts(css(".stepper span")) == ["Start 11:37", "End 12:40"]
    and lies_between(tab, css(".pair"), top, 720.0)
}

fn shows_last_spared(tab: BrowserTab) -> Bool {
  list = tab.bounding_box(css(".spares"))
  lies_between(tab, css(last_spared), list.y, min(list.y + list.height, 720.0) + 0.5)
}

test "the headline shows with a stop's times and buttons, however the panel was scrolled" {
  set_time_limit(120s)
  expect shows_headline_and_stop(move_stop(scrolled: each(0.0, 600.0, 5000.0)))
}

test "scrolling reaches the rest of the panel, and the last home that a stop spares" {
  set_time_limit(120s)
  tab = move_stop()
  for target in [css(".over-dates"), css(".summary dl"), "Propose stops", "Propose the year"] {
    expect is_uncovered(tab, target)
  }

  expect tab.is_visible("5,338 kWh")
  tab.scroll_by(css(".summary dl"), 0.0, 200.0)
  expect tab.texts(css(first_home)) == ["17 min"] and is_uncovered(tab, css(first_home))
  tab.scroll_by(css(".spares"), 0.0, 1000.0)
  expect shows_last_spared(tab) and shows_headline_and_stop(tab)
}

test "so does the keyboard, and nothing with the focus is under the headline or the details" {
  set_time_limit(240s)
  tab = move_stop()
  tab.press("enter")
  tab_to(tab, css(".spares"))
  tab.press("end")
  expect becomes_true(5s, () => shows_last_spared(tab))
  for target in [
    "Minutes allowed at House 40",
    "Minutes allowed at House 1",
    "Propose the year",
    "Propose stops",
    css(".over-dates"),
  ] {
    tab_to(tab, target, key: "shift+tab")
    headline = tab.bounding_box(css(".verdict"))
    expect is_uncovered(tab, target) and tab.bounding_box(target).y >= headline.y + headline.height
  }

  expect shows_headline_and_stop(tab)
}
