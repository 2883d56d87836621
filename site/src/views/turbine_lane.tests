import test_tabs { css, open_tab }
import ../testing/panel { figures, flicker_minutes, propose }
import ../testing/stage { bands, begin_drag, clips, drag, point_at_time }

with test_tabs

test "a stop is drawn, trimmed and moved, and each drag is one step" {
  tab = open_tab("/")
  drag(tab, "T2", 930.0, 960.0)
  expect clips(tab, "T2") == ["T2 stop 15:30–16:00"]
  expect flicker_minutes(tab) == [28, 50, 53, 23, 45]

  drag(tab, "T2", 960.0, 980.0)
  drag(tab, "T2", 930.0, 920.0)
  expect clips(tab, "T2") == ["T2 stop 15:20–16:20"] and tab.texts(css(".clock")) == ["15:20"]
  drag(tab, "T2", 950.0, 940.0)
  expect clips(tab, "T2") == ["T2 stop 15:10–16:10"] and figures(tab)[0] == "3,017 kWh"

  tab.click("Undo")
  expect clips(tab, "T2") == ["T2 stop 15:20–16:20"]
}

test "stopping one of two turbines doesn't spare the minutes that they share" {
  tab = open_tab("/")
  drag(tab, "T4", 930.0, 1000.0)
  expect bands(tab, "Beck Cottage") == ["Spared 15:41–15:56", "Flicker 15:56–16:26"]
}

test "a clip, its run-down and the shadow behind it are drawn at their times" {
  tab = open_tab("/")
  clip = tab.bounding_box("T1 locked stop 08:50–09:10")
  slowing = tab.bounding_box(css(".slowing"))
  shadow = tab.bounding_box(css("[aria-label='Shadow on a home 08:29–09:15']"))
  expect slowing.x.is_near(clip.x, 0.5) and slowing.width.is_near(clip.width / 10.0, 0.5)
  expect clip.x.is_near(shadow.x + shadow.width * 21.0 / 46.0, 0.5)
  expect tab.count(css("[aria-label='Track of T4'] .on-homes")) == 2
}

test "a click on a track only scrubs" {
  tab = open_tab("/")
  drag(tab, "T3", 700.5, 700.6)
  expect tab.texts(css(".clock")) == ["11:40"] and tab.is_disabled("Undo")
}

test "so does a press that only moves up or down" {
  tab = open_tab("/")
  lane = css("[aria-label='Track of T3']")
  tab.point_at(lane, 100.0, 5.0)
  tab.pointer_down()
  tab.point_at(lane, 102.0, 25.0)
  expect clips(tab, "T3").is_empty() and tab.texts(css(".clock")) == ["15:48"]
  tab.pointer_up()
  expect tab.texts(css(".clock"))[0].starts_with("08:") and tab.is_disabled("Undo")
}

test "a locked clip can't be dragged or nudged, and another stops against it" {
  tab = open_tab("/")
  drag(tab, "T1", 540.0, 600.0)
  expect tab.is_visible("That stop is locked. Unlock it to change it.")
  tab.press_in("T1 locked stop 08:50–09:10", "right")
  drag(tab, "T1", 500.0, 600.0)
  expect clips(tab, "T1") == ["T1 locked stop 08:50–09:10", "T1 stop 08:20–08:50"]
  propose(tab)
  expect clips(tab, "T1") == ["T1 locked stop 08:50–09:10"]
}

test "stops can be added and trimmed from the keyboard" {
  tab = open_tab("/")
  tab.click("Add a stop to T3")
  tab.click("Add a stop to T3")
  expect tab.is_visible("T3 already has a stop at 15:48.")
  tab.focus("T3 stop 15:48–15:58")
  for key in ["right", "shift+right", "shift+right", "alt+left"] { tab.press(key) }
  expect clips(tab, "T3") == ["T3 stop 15:48–16:01"]
}

test "a drag shows its effect at once, and leaves nothing behind if it's interrupted" {
  tab = open_tab("/")
  lane = css("[aria-label='Track of T2']")
  tab.finger_down(lane, 20.0, 10.0)
  tab.finger_move(lane, 200.0, 10.0)
  expect flicker_minutes(tab)[1] < 50
  tab.cancel_touch()
  expect clips(tab, "T2").is_empty() and tab.is_disabled("Undo")
}

test "a drag doesn't overwrite what another tab saves meanwhile" {
  (first, second) = (open_tab("/"), open_tab("/"))
  begin_drag(first, "T2", 600.0, 650.0)
  second.click("Add a stop to T3")
  point_at_time(first, "Track of T2", 700.0)
  first.pointer_up()
  expect clips(first, "T2").is_empty() and clips(first, "T3") == ["T3 stop 15:48–15:58"]
}

test "a clip that's out of sight comes into it when it gets the focus" {
  tab = open_tab("/")
  for _ in 0..3 { tab.click("Zoom in on the timeline") }
  tab.focus("T1 locked stop 08:50–09:10")
  expect tab.texts(css(".tick")).has("09:00")
}
