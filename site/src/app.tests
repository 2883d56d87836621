import test_tabs { css, open_tab }

test "the plan opens with three homes in flickering shadow" with test_tabs {
  tab = open_tab("/")
  expect tab.texts(css(".house.flickering .name")) == ["Curlew Farm", "The Manse", "Beck Cottage"]
  expect tab.texts(css(".tally")) == ["28 / 30", "50 / 20", "76 / 30", "43 / 15", "45 / 20"]
  expect tab.count(css(".shadow")) == 4
}

test "the divider gives the timeline more room" with test_tabs {
  tab = open_tab("/")
  before = tab.bounding_box(css("#plan")).height
  tab.press_in("Height of the plan", "up")
  expect tab.bounding_box(css("#plan")).height.is_near(before - 16.0, 1.0)
}

test "the page fits a phone" with test_tabs {
  tab = open_tab("/")
  tab.resize(360, 740)
  expect not tab.overflows_horizontally(css("html"))
}

test "random use doesn't break the page" with test_tabs {
  set_time_limit(120s)
  open_tab("/").run_random_steps(150)
}
