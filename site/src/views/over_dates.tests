import json
import test_tabs { BrowserTab, css, open_tab, wait }
import ../testing/browsing { enter, open_farm, open_file, open_saved }
import ../testing/farms { two_date_farm, year_farm }
import ../testing/panel { allow_hours, listed, open_list, propose, show_year, warnings }
import ../testing/stage { drag_piece, piece }

with test_tabs

const none_over = "No planned date is over an allowance"
const one_over = "1 planned date is over an allowance"
const two_over = "2 planned dates are over an allowance"

// The line about planned dates, or else that it's checking.
fn says(tab: BrowserTab) -> Text {
  lines = tab.texts(css(".over-dates .lines span"))
  copy lines[min(1, lines.size - 1)]
}

fn warning(tab: BrowserTab) -> Text { copy warnings(tab)[0] }

test "two dates' proposals leave no planned date over, in any wind" {
  tab = open_tab("/")
  propose(tab)
  tab.click("Next day")
  propose(tab)
  enter(tab, "Date", "2027-06-21")
  expect tab.stored(:local, "farm") == json.encode(two_date_farm())
  expect warning(tab) == none_over
  expect tab.texts(css(".over-dates .over")) == ["189 dates with no stops are over"]
  enter(tab, "Wind, m/s", "12")
  expect warning(tab) == none_over and listed(tab).is_empty()
}

test "another clock brings a warning, which Undo takes away and Redo brings back" {
  tab = open_farm(two_date_farm())
  expect warning(tab) == none_over
  enter(tab, "Clock, UTC+", "1")
  expect says(tab) == checking
  stored = tab.stored(:local, "farm")
  expect warning(tab) == two_over and tab.texts(css(".over-dates .over"))[0] == two_over
  expect listed(tab)[0]
    == "2027-02-10 Heather Lea 16 min over, Old Forge 30 min over, Curlew Farm 32 min over, The Manse 28 min over, Beck Cottage 25 min over"
  expect tab.stored(:local, "farm") == stored

  tab.click("Undo")
  expect warning(tab) == none_over and tab.is_disabled("Undo")
  tab.click("Redo")
  expect warning(tab) == two_over
}

test "a date that's chosen opens, and leaves the list for good once it has a new proposal" {
  tab = open_farm(two_date_farm())
  tab.focus(piece("T2"))
  enter(tab, "Minutes to stop", "4")
  homes = "Old Forge 1 min over, Curlew Farm 1 min over"
  expect listed(tab) == ["2027-02-10 {homes}", "2027-02-11 {homes}"]
  open_list(tab)
  tab.click("2027-02-10")
  expect tab.value("Date") == "2027-02-10" and says(tab) == two_over
  expect tab.texts(css(".house.over .tally")) == ["21 / 20", "31 / 30"]

  propose(tab)
  expect listed(tab) == ["2027-02-11 {homes}"]
  tab.reload()
  expect listed(tab) == ["2027-02-11 {homes}"]
}

test "a lower allowance lists only the date that's over it, in another tab's open list too" {
  (tab, other) = (open_farm(two_date_farm()), open_tab("/"))
  open_list(other)
  enter(tab, "Minutes allowed at Heather Lea", "29")
  expect other.texts(css(".date-list h3")) == [checking]
  expect listed(tab) == ["2027-02-11 Heather Lea 1 min over"]
  expect other.texts(css(".planned-over li")) == ["2027-02-11 Heather Lea 1 min over"]
}

test "a date with only a locked stop is listed from another year, until the stop is removed" {
  tab = open_tab("/")
  expect warning(tab) == one_over
  enter(tab, "Date", "2028-06-21")
  expect listed(tab) == [
    "2027-02-10 Old Forge 30 min over, Curlew Farm 46 min over, The Manse 28 min over, Beck Cottage 25 min over",
  ]
  open_list(tab)
  tab.click("2027-02-10")
  expect tab.is_disabled("Undo")
  tab.click("T1 locked stop 08:50–09:10")
  for step in ["Unlock", "Remove"] { tab.click(step) }
  expect warning(tab) == none_over and tab.is_visible("5 homes are over their daily allowance")
  expect tab.count(css(".over-dates .over")) == 0
}

test "the warning follows a file, and a drag once it's let go" {
  tab = open_tab("/")
  open_file(tab, json.encode(two_date_farm()))
  expect warning(tab) == none_over
  drag_piece(tab, "Old Forge", "Curlew Farm")
  expect warning(tab) == none_over
  tab.pointer_up()
  expect warning(tab) == two_over
}

test "a check that's overtaken by a change is never shown" {
  tab = open_farm(two_date_farm())
  enter(tab, "Clock, UTC+", "1")
  wait(each(100ms, 205ms))
  enter(tab, "Clock, UTC+", "0")
  always(() => says(tab) != two_over, () => wait(500ms))
  expect says(tab) == none_over
}

test "a date can be opened from the list with only the keyboard" {
  tab = open_farm(two_date_farm())
  enter(tab, "Clock, UTC+", "1")
  tab.focus("Propose stops")
  tab.press("shift+tab")
  expect warning(tab) == two_over and tab.is_focused(css(".over-dates"))
  for key in ["space", "tab", "enter"] { tab.press(key) }
  expect tab.value("Date") == "2027-02-11" and tab.is_focused(css(".over-dates"))
}

test "the warning and its list fit a phone, and nothing moves as it catches up" {
  tab = open_farm(two_date_farm())
  tab.resize(360, 740)
  enter(tab, "Clock, UTC+", "1")
  before = tab.bounding_box("Propose stops")
  expect warning(tab) == two_over and tab.bounding_box("Propose stops") == before
  expect not tab.overflows_horizontally(css("html, .over-dates span"))
  tab.tap(css(".over-dates"))
  list = tab.bounding_box(css(".date-list"))
  expect list.x >= 0.0 and list.x + list.width <= 360.0 and list.y + list.height <= 740.0
  expect not tab.overflows_horizontally(css(".date-list, .date-list ul"))
  expect tab.bounding_boxes(css(".date-list h3"))
      .count(it => it.y + it.height < list.y + list.height)
    == 3
  tab.tap("2027-02-11")
  expect tab.value("Date") == "2027-02-11"
}

test "with a year of dates on a large farm, the list agrees with what opening a date shows" {
  set_time_limit(120s)
  tab = open_saved(year_farm())
  rows = listed(tab)
  expect says(tab) == "365 planned dates are over an allowance" and rows.size == 365
  for row in [rows[0], rows[171], rows[364]] {
    enter(tab, "Date", row.first_bytes(10))
    names = tab.texts(css(".homes tr:has(.over) .name"))
    tallies = tab.texts(css(".homes .over .minutes"))
    shown = List.filled_by(names.size, i => {
      flicker = tallies[i].cut(' ').0.to_int() else panic("not minutes")
      allowed = tab.value("Minutes allowed at {names[i]}").to_int() else panic("not minutes")
      "{names[i]} {flicker - allowed} min over"
    })

    expect row == "{tab.value("Date")} {shown.join(", ")}"
  }
}

test "the warning has dates with no stops apart, and doesn't judge a year that's only opened" {
  tab = open_tab("/")
  expected: List<Text> = [
    one_over,
    "190 dates with no stops are over",
    "No home is over a yearly allowance",
  ]
  expect warnings(tab) == expected
  enter(tab, "Date", "2028-06-21")
  expect says(tab) == one_over and warnings(tab) == expected
  rows = listed(tab, kind: "unplanned")
  expect rows.size == 190 and rows[189].starts_with("2027-12-31 ")
  expect rows[0]
    == "2027-01-01 Old Forge 23 min over, Curlew Farm 50 min over, The Manse 68 min over"
  open_list(tab)
  tab.click("2027-01-01")
  expect tab.value("Date") == "2027-01-01"
}

test "a home that's over its yearly allowance is listed once, with each year's excess" {
  tab = open_tab("/")
  show_year(tab)
  allow_hours(tab, "Beck Cottage", "66")
  expect warnings(tab)[2] == "No home is over a yearly allowance"
  allow_hours(tab, "Beck Cottage", "65")
  expect listed(tab, kind: "yearly") == ["Beck Cottage 50 min over in 2027"]
  enter(tab, "Date", "2028-06-21")
  tab.click("Add a stop to T3")
  expect warnings(tab)[2] == "1 home is over a yearly allowance"
  allow_hours(tab, "Old Forge", "30")
  expect listed(tab, kind: "yearly") == [
    "Old Forge 60 h 28 min over in 2027, 61 h 16 min over in 2028",
    "Beck Cottage 50 min over in 2027, 59 min over in 2028",
  ]
  expect warnings(tab)[2] == "2 homes are over a yearly allowance"
}
