import json
import test_tabs { css, open_tab }
import ../testing/browsing { ask_for_stops, choose, enter, open_file }
import ../testing/farms { arctic_farm }
import ../testing/panel {
  allow_hours, figures, home_rows, propose, show_year, totals, turbine_rows,
}

with test_tabs

const beck = "Hours a year allowed at Beck Cottage"

test "a yearly allowance that makes no sense is refused, and blank takes it away" {
  tab = open_tab("/")
  show_year(tab)
  expect tab.value(beck) == ""
  allow_hours(tab, "Beck Cottage", "65")
  saved = tab.stored(:local, "farm")
  for text in ["-1", "1.5", "8785", "x"] {
    allow_hours(tab, "Beck Cottage", text)
    tab.press("tab")
    expect tab.value(beck) == "65" and tab.stored(:local, "farm") == saved
  }

  allow_hours(tab, "Beck Cottage", each("", " "))
  expect tab.stored(:local, "farm")?.contains("yearly_hours") == false
  tab.click("Undo")
  expect tab.value(beck) == "65" and tab.stored(:local, "farm") == saved
}

test "the example's year has its figures, and so has a leap year with no stops" {
  tab = open_tab("/")
  show_year(tab)
  expect home_rows(tab) == [
    "Heather Lea 94 dates over 75 h 59 min 76 h 17 min unstopped",
    "Old Forge 126 dates over 90 h 28 min 90 h 28 min unstopped",
    "Curlew Farm 139 dates over 179 h 11 min 179 h 11 min unstopped",
    "The Manse 130 dates over 111 h 9 min 111 h 9 min unstopped",
    "Beck Cottage 90 dates over 65 h 50 min 65 h 50 min unstopped",
  ]
  expect totals(tab) == ["413 kWh", "20 min"]
  expect turbine_rows(tab)
    == ["T1 20 min 413 kWh", "T2 0 min 0 kWh", "T3 0 min 0 kWh", "T4 0 min 0 kWh"]

  enter(tab, "Date", "2028-06-21")
  expect tab.is_visible(catching_up) and tab.is_visible("The year 2028")
  expect totals(tab) == ["0 kWh", "0 min"] and not tab.is_visible(catching_up)
  expect tab.texts(css(".year-homes td:nth-child(2) span"))
    == ["76 h 3 min", "91 h 16 min", "180 h 44 min", "112 h 27 min", "65 h 59 min"]
}

test "the figures follow a change, here or in another tab, and show nothing stale meanwhile" {
  set_time_limit(120s)
  (tab, other) = (open_tab("/"), open_tab("/"))
  enter(tab, "Date", each("2027-02-10", "2028-02-10"))
  show_year(tab)
  expect home_rows(tab)[1].starts_with("Old Forge 12")
  enter(other, "Minutes allowed at Old Forge", "1440")
  expect tab.is_visible(catching_up) and tab.texts(css(".year-figures dd")) == ["…", "…"]
  expect home_rows(tab)[1].starts_with("Old Forge 0 dates over")
  tab.click("Add a stop to T2")
  expect turbine_rows(tab)[1] == "T2 10 min 434 kWh"
}

test "a home is over its yearly allowance after a reload too, and in a file" {
  set_time_limit(120s)
  tab = open_tab("/")
  show_year(tab)
  allow_hours(tab, "Beck Cottage", "66")
  expect home_rows(tab)[4].ends_with(" within") and tab.is_focused(beck)
  allow_hours(tab, "Beck Cottage", "65")
  expect home_rows(tab)[4].ends_with(" 50 min over")
  choose(tab, "Save to a file")
  other = open_tab("/", browser: "laptop")
  open_file(other, tab.downloads()[0].body)
  tab.reload()
  for reopened in [tab, other] {
    show_year(reopened)
    expect home_rows(reopened)[4].ends_with(" 50 min over") and reopened.value(beck) == "65"
  }
}

test "under a midnight sun, the year counts shared minutes once, as the CSV does" {
  tab = open_tab("/")
  open_file(tab, json.encode(arctic_farm()))
  for date in ["2027-06-21", "2027-06-22"] {
    enter(tab, "Date", date)
    propose(tab)
    expect figures(tab)[0] == "785 kWh" and figures(tab)[2] == "38 min"
  }

  show_year(tab)
  expect totals(tab) == ["1,467 kWh", "71 min"]
  _ = ask_for_stops(tab)
  tab.click("Download anyway")
  minutes =
    tab.downloads()[0].text().lines()[1..].filter_map(row => row.split(',').list()[3].to_int())
  expect minutes.size == 3 and minutes.sum() == 71
}

test "the year's tab opens by keyboard, and fits a phone" {
  tab = open_tab("/")
  tab.resize(360, 740)
  time = tab.value("Time of day")
  tab.press_in("This date", "right")
  expect tab.value("Time of day") == time
  allow_hours(tab, "Curlew Farm", "0")
  expect home_rows(tab)[2].ends_with(" 179 h 11 min over")
  expect not tab.overflows_horizontally(css("html, .year-homes td, .year-turbines td"))
}

test "an empty plan has a year too" {
  tab = open_tab("/")
  choose(tab, "Start an empty plan")
  show_year(tab)
  expect totals(tab) == ["0 kWh", "0 min"] and tab.is_visible("Add a turbine to the plan.")
}
