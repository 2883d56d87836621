import test_tabs { css, open_tab, role, wait }
import ../testing/browsing { tab_to }
import ../testing/panel { figures, flicker_minutes }
import ../testing/stage { clips, drag, drag_piece, piece, point_at_time }

with test_tabs

test "a stop that's just been drawn can be locked, unlocked and removed by its keys" {
  tab = open_tab("/")
  drag(tab, "T2", 600.0, 630.0)
  for key in ["l", "delete"] { tab.press(key) }
  expect clips(tab, "T2") == ["T2 locked stop 10:00–10:30"]
  for key in ["l", "backspace", "backspace"] { tab.press(key) }
  expect clips(tab, "T2").is_empty()
  tab.press("ctrl+z")
  expect clips(tab, "T2") == ["T2 stop 10:00–10:30"]
  tab.press("ctrl+shift+z")
  expect clips(tab, "T2").is_empty()
}

test "keys move the playhead and the date, and propose" {
  tab = open_tab("/")
  for key in ["left", "left", "right", "]", "[", "p"] { tab.press(key) }
  wait(100ms)
  expect tab.texts(css(".clock")) == ["15:47"] and figures(tab)[0] == "5,022 kWh"
  tab.press_in("Time of day", "right")
  expect tab.texts(css(".clock")) == ["15:48"]
  tab.press_in("Day of the year", "right")
  expect tab.texts(css(".clock")) == ["15:48"] and tab.value("Date") == "2027-02-11"
}

test "Escape calls off a drag, and other keys wait for its end" {
  tab = open_tab("/")
  drag_piece(tab, "Old Forge", "Curlew Farm")
  for key in ["delete", "]", "up", "escape"] { tab.press(key) }
  tab.pointer_up()

  point_at_time(tab, "Track of T2", 500.0)
  tab.pointer_down()
  point_at_time(tab, "Track of T2", 560.0)
  tab.press("escape")
  point_at_time(tab, "Track of T2", 570.0)
  tab.pointer_up()
  expect flicker_minutes(tab) == [28, 50, 76, 43, 45] and tab.is_disabled("Undo")
  expect tab.is_visible("Site")
}

test "Escape stops the placing of a house" {
  tab = open_tab("/")
  tab.click("Add house")
  expect tab.is_visible("Click where the house stands")
  tab.press("escape")
  expect not tab.is_visible("Click where the house stands")
}

test "typing in a field runs no shortcuts" {
  tab = open_tab("/")
  tab.focus(piece("T1"))
  for key in ["p", "backspace", "]"] { tab.press_in("Name", key) }
  wait(100ms)
  expect figures(tab)[0] == "413 kWh" and tab.count(css(".turbine")) == 4
}

test "the help opens and closes" {
  tab = open_tab("/")
  tab.click("Help")
  expect tab.has_text(css("dialog"), "at least 3° high")
  tab.press("escape")
  expect tab.count(css("dialog")) == 0
}

test "the space bar plays, unless a button has the focus" {
  tab = open_tab("/")
  tab.press("space")
  expect tab.is_visible("Pause")
  tab.press_in("Time of day", "space")
  tab.press_in("Next day", "space")
  expect tab.is_visible("Play the day") and tab.value("Date") == "2027-02-11"
}

test "a turbine's settings can be reached with only the keyboard" {
  tab = open_tab("/")
  tab_to(tab, piece("T2"))
  tab.press("enter")
  tab_to(tab, "Back to the site’s settings")
  expect tab.texts(css(".inspector h2")) == ["Turbine"] and tab.value("Name") == "T2"
}

test "a house that's out of sight comes into it when it gets the focus, and stays there as it's moved" {
  tab = open_tab("/")
  for _ in 0..4 { tab.click("Zoom in") }
  tab.focus(piece("Beck Cottage"))
  expect tab.bounding_box(piece("Beck Cottage")).overlaps(tab.bounding_box(css("#plan")))
  for _ in 0..4 { tab.press("shift+up") }
  expect tab.bounding_box(piece("Beck Cottage")).overlaps(tab.bounding_box(css("#plan")))
}

test "the year's chart explains itself to the keyboard too" {
  tab = open_tab("/")
  tab.press_in("Next day", "tab")
  wait(1s)
  expect tab.texts(role(:tooltip)).any(tip => tip.starts_with("The year’s flicker"))
}

test "a house's details give the minutes that its bar shows to a mouse" {
  tab = open_tab("/")
  tab.focus(piece("Beck Cottage"))
  expect tab.has_text(css(".inspector"), "45 min without any stops")
}

test "Tab shows each piece and stop, and Enter leads from it to its own details" {
  set_time_limit(120s)
  tab = open_tab("/")
  tab.click("Add a stop to T2")
  for _ in 0..4 { tab.click("Zoom in") }
  for _ in 0..3 { tab.click("Zoom in on the timeline") }
  tab.focus(piece("T1"))
  var visited = 0
  while tab.count(css(".panel :focus")) == 0 {
    if tab.count(css(":is(.movable, .clip):focus")) == 1 {
      (name, details) = (tab.name_of(css(":focus")), tab.texts(css(".inspector")))
      expect tab.bounding_box(css(":focus"))
        .overlaps(tab.bounding_box(css(":is(#plan, .lane):has(:focus)")))
      tab.press("enter")
      tab.press("tab")
      expect tab.is_focused("Back to the site’s settings")
      expect tab.texts(css(".inspector")) == details
      tab.focus(css(":is(.movable, .clip)[aria-label='{name}']"))
      visited += 1
    }

    tab.press("tab")
  }

  expect visited == 4 + 5 + 2
}

// A home's bar is left out, since the house's details say the same.
test "every tooltip is on something that takes the focus" {
  tab = open_tab("/")
  expect tab.count(css("[data-tip]")) > 0
  expect tab.count(css("[data-tip]:not(button, input, .meter)")) == 0
}
