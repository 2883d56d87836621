import test_tabs { css, open_tab }
import ./testing/browsing { ask_for_stops, open_farm, open_saved }
import ./testing/farms { large_farm }
import ./testing/panel { all_clear, figures, finish, propose, totals, warnings }

test "the plan opens with three homes in flickering shadow" with test_tabs {
  tab = open_tab("/")
  expect tab.texts(css(".house.flickering .name")) == ["Curlew Farm", "The Manse", "Beck Cottage"]
  expect tab.texts(css(".tally")) == ["28 / 30", "50 / 20", "76 / 30", "43 / 15", "45 / 20"]
  expect tab.count(css(".shadow")) == 4
}

test "README.md's example runs as it's shown" with test_tabs {
  set_time_limit(240s)
  tab = open_tab("/")
  expect tab.is_visible("4 homes are over their daily allowance")
  propose(tab)
  expect tab.is_visible("Every home is within its daily allowance")
  expect figures(tab)[0] == "5,022 kWh"

  tab.click("Propose the year")
  expect tab.is_visible("Replace the unlocked stops of 2027?")
  tab.click("Replace them")
  finish(tab)
  tab.click("The year 2027")
  expect totals(tab) == ["501,030 kWh", "18,090 min"] and warnings(tab) == all_clear

  expect ask_for_stops(tab).is_empty() and tab.downloads().map(it => it.name) == ["stops.csv"]
  rows = tab.downloads()[0].text().lines().map(row => "{row}")
  expect rows[0] == "Turbine,Switch off,Switch on,Minutes,Locked,kWh given up,Clock"
  expect rows[1] == "T4,2027-01-01 09:49,2027-01-01 10:41,52,no,1074.7,UTC+00:00"
  expect rows.size == 1 + 675
}

test "the divider gives the timeline more room" with test_tabs {
  tab = open_tab("/")
  before = tab.bounding_box(css("#plan")).height
  tab.press_in("Height of the plan", "up")
  expect tab.bounding_box(css("#plan")).height.is_near(before - 16.0, 1.0)
}

test "the page fits a phone" with test_tabs {
  tab = open_tab("/")
  tab.resize(360, 740)
  expect not tab.overflows_horizontally(css("html"))
}

test "random use doesn't break the page" with test_tabs {
  set_time_limit(480s)
  open_tab("/").run_random_steps(150)
}

test "a farm of 20 turbines and 40 homes gets its proposal" with test_tabs {
  set_time_limit(120s)
  tab = open_farm(large_farm())
  expect tab.count(css(".house")) == 40 and tab.count(css(".house.over")) > 20
  propose(tab)
  expect tab.count(css(".house.over")) == 0
}

test "saved text that can't be read gives the example, and says so" with test_tabs {
  tab = open_saved("not a farm")
  expect tab.is_visible(
    "Your saved farm couldn’t be read, so this is the example. You can download it from the Farm menu."
  )
  expect tab.count(css(".house")) == 5
}
