import test_tabs { css, open_tab }

test "the plan opens with three homes in flickering shadow" with test_tabs {
  tab = open_tab("/")
  expect tab.texts(css(".house.flickering .name")) == ["Curlew Farm", "The Manse", "Beck Cottage"]
  expect tab.texts(css(".tally")) == ["28 / 30", "50 / 20", "76 / 30", "43 / 15", "45 / 20"]
  expect tab.count(css(".shadow")) == 4
}
