import test_tabs { css, open_tab, wait }
import ../testing/stage { bands, point_at_time, ruler_limit }

with test_tabs

test "scrubbing moves the shadows from the western homes to the eastern ones" {
  tab = open_tab("/")
  tab.type("Time of day", "515")
  expect tab.texts(css(".clock")) == ["08:35"]
  expect tab.texts(css(".house.flickering .name")) == ["Heather Lea", "Old Forge"]

  point_at_time(tab, "Flicker at Old Forge", 700.5)
  tab.pointer_down()
  expect tab.count(css(".house.flickering")) == 0
  point_at_time(tab, "Flicker at Old Forge", 970.5)
  tab.pointer_up()
  point_at_time(tab, "Flicker at Old Forge", 600.0)
  expect tab.texts(css(".clock")) == ["16:10"]
  expect tab.texts(css(".house.flickering .name")) == ["The Manse", "Beck Cottage"]
}

test "a home flickers on while a rotor slows, and is spared once it has stopped" {
  tab = open_tab("/")
  expect bands(tab, "Heather Lea")
    == ["Spared 08:52–09:10", "Flicker 08:29–08:52", "Flicker 09:10–09:15"]
  tab.type("Time of day", "531")
  expect tab.texts(css(".turbine .name"))[0] == "T1 · slowing"
    and tab.count(css(".house.spared")) == 0
  tab.type("Time of day", "532")
  expect tab.texts(css(".turbine .name"))[0] == "T1 · stopped"
  expect tab.texts(css(".house.spared .name")) == ["Heather Lea"]
}

test "a band is drawn under its times on the ruler" {
  tab = open_tab("/")
  band = tab.bounding_box(css("[aria-label='Flicker 15:40–16:23']"))
  tick = tab.bounding_box(css(".tick", text: "16:00"))
  expect (band.x + band.width * 20.0 / 43.0).is_near(tick.x + tick.width / 2.0, 1.0)
}

test "there are no shadows before sunrise" {
  tab = open_tab("/")
  tab.type("Time of day", "445")
  expect tab.count(css(".shadow")) == 0 and tab.is_visible("The sun is down")
}

test "playing runs to the end of the day, and then starts from its beginning" {
  tab = open_tab("/")
  tab.set_frame_rate(10)
  tab.click("Play the day")
  wait(8s)
  expect tab.texts(css(".clock")) == ["17:24"]
  tab.click("Play the day")
  expect tab.texts(css(".clock"))[0].starts_with("07:")
  tab.type("Time of day", "600")
  wait(1s)
  expect tab.texts(css(".clock")) == ["10:00"] and tab.is_visible("Play the day")
}

test "zooming keeps the playhead in sight" {
  tab = open_tab("/")
  for _ in 0..5 { tab.click("Zoom in on the timeline") }
  expect tab.is_disabled("Zoom in on the timeline")
  expect tab.texts(css(".tick")).has("15:45") and tab.texts(css(".clock")) == ["15:48"]
  tab.type("Scroll the timeline", "500")
  expect tab.texts(css(".tick")) == ["08:25", "08:30", "08:35", "08:40", "08:45"]
}

test "the playhead is drawn in the middle of its minute" {
  tab = open_tab("/")
  tab.type("Time of day", "940")
  band = tab.bounding_box(css("[aria-label='Flicker 15:40–16:23']"))
  line = tab.bounding_box(css(".playhead"))
  expect (line.x + line.width / 2.0).is_near(band.x + band.width * 0.5 / 43.0, 0.5)
}

test "scrolling to the right moves a zoomed timeline later" {
  tab = open_tab("/")
  for _ in 0..3 { tab.click("Zoom in on the timeline") }
  before = ruler_limit(tab, "min")
  tab.scroll_by(css("#ruler"), tab.bounding_box(css("#ruler")).width / 4.0, 0.0)
  expect (ruler_limit(tab, "min") - before).is_near(19.0, 1.0)
}
