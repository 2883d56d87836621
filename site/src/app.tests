import test_tabs { css, open_tab }
import ./testing/browsing { open_farm, open_saved }
import ./testing/farms { large_farm }
import ./testing/panel { propose }

test "the plan opens with three homes in flickering shadow" with test_tabs {
  tab = open_tab("/")
  expect tab.texts(css(".house.flickering .name")) == ["Curlew Farm", "The Manse", "Beck Cottage"]
  expect tab.texts(css(".tally")) == ["28 / 30", "50 / 20", "76 / 30", "43 / 15", "45 / 20"]
  expect tab.count(css(".shadow")) == 4
}

test "the divider gives the timeline more room" with test_tabs {
  tab = open_tab("/")
  before = tab.bounding_box(css("#plan")).height
  tab.press_in("Height of the plan", "up")
  expect tab.bounding_box(css("#plan")).height.is_near(before - 16.0, 1.0)
}

test "the page fits a phone" with test_tabs {
  tab = open_tab("/")
  tab.resize(360, 740)
  expect not tab.overflows_horizontally(css("html"))
}

test "random use doesn't break the page" with test_tabs {
  set_time_limit(480s)
  open_tab("/").run_random_steps(150)
}

test "a farm of 20 turbines and 40 homes gets its proposal" with test_tabs {
  set_time_limit(120s)
  tab = open_farm(large_farm())
  expect tab.count(css(".house")) == 40 and tab.count(css(".house.over")) > 20
  propose(tab)
  expect tab.count(css(".house.over")) == 0
}

test "saved text that can't be read gives the example, and says so" with test_tabs {
  tab = open_saved("not a farm")
  expect tab.is_visible(
    "Your saved farm couldn’t be read, so this is the example. You can download it from the Farm menu."
  )
  expect tab.count(css(".house")) == 5
}
