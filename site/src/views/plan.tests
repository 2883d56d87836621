import test_tabs { css, open_tab }
import ../testing/browsing { open_phone }
import ../testing/panel { flicker_minutes, propose }
import ../testing/stage {
  drag_piece, foot_of, land, middle, piece, pixels_to_the_meter, point_to, slide,
}

with test_tabs

test "the plan is to scale, and so is its scale bar" {
  tab = open_tab("/")
  tab.resize(1400, 900)
  scale = pixels_to_the_meter(tab)
  expect (foot_of(tab, "T1").1 - foot_of(tab, "Old Forge").1).is_near(500.0 * scale, 1.0)
  expect tab.texts(css(".scale")) == ["200 m"]
  expect tab.bounding_box(css(".scale")).width.is_near(200.0 * scale, 1.0)
}

// At 15:48 the sun is 8.65° high at a bearing of 230.05°, so a hub 80 m up is 526 m away on the
// ground.
test "a rotor's shadow is drawn where the sun puts it" {
  tab = open_tab("/")
  (scale, foot) = (pixels_to_the_meter(tab), foot_of(tab, "T1"))
  hub = middle(tab.bounding_boxes(css(".disc"))[0])
  expect ((hub.0 - foot.0) / scale).is_near(403.0, 2.0)
    and ((foot.1 - hub.1) / scale).is_near(338.0, 2.0)
}

test "a house that's dragged gets the flicker of its new place, in one step" {
  tab = open_tab("/")
  drag_piece(tab, "Old Forge", "Curlew Farm")
  expect flicker_minutes(tab)[1] > 70
  tab.pointer_up()
  expect foot_of(tab, "Old Forge").0.is_near(foot_of(tab, "Curlew Farm").0, 1.0)
  tab.click("Undo")
  expect flicker_minutes(tab) == [28, 50, 76, 43, 45] and tab.is_disabled("Undo")
}

test "a new piece goes where the plan is clicked, whether or not it's zoomed" {
  tab = open_tab("/")
  if each(false, true) { tab.click("Zoom in") }
  tab.click("Add house")
  point_to(tab, (300.0, 250.0))
  for _ in 0..2 {
    tab.pointer_down()
    tab.pointer_up()
  }

  (x, y) = foot_of(tab, "House 6")
  expect x.is_near(300.0, 1.0) and y.is_near(250.0, 1.0) and tab.count(css(".house")) == 6
}

test "a turbine can be added and moved from the keyboard" {
  tab = open_tab("/")
  tab.press_in("Add turbine", "enter")
  before = foot_of(tab, "T5")
  tab.press_in(piece("T5"), "shift+up")
  expect (before.1 - foot_of(tab, "T5").1).is_near(50.0 * pixels_to_the_meter(tab), 1.0)
  expect tab.is_visible("Add a stop to T5")
}

test "dragging the ground pans the plan, and changes nothing" {
  tab = open_tab("/")
  before = foot_of(tab, "T1")
  point_to(tab, (400.0, 100.0))
  tab.pointer_down()
  point_to(tab, (450.0, 100.0))
  tab.pointer_up()
  expect foot_of(tab, "T1").0.is_near(before.0 + 50.0, 1.0) and tab.is_disabled("Undo")
}

test "the compass has the afternoon's sun in the southwest" {
  tab = open_tab("/")
  (dial, sun) = (middle(tab.bounding_box(css("circle.rim"))), middle(tab.bounding_box(css(".sun"))))
  expect (sun.0 - dial.0).atan2(dial.1 - sun.1).to_degrees().is_near(230.0 - 360.0, 1.0)
}

test "the compass says why there are no shadows, until the sun is 3° high" {
  tab = open_tab("/")
  for (minute, words, shadows) in [
    (7 * 60 + 35, "The sun is down", 0),
    (8 * 60, "Sun too low to flicker", 0),
    (8 * 60 + 10, "Sun 3° high", 4),
  ] {
    tab.type("Time of day", "{minute}")
    expect tab.texts(css(".compass p")) == ["{words}"] and tab.count(css(".shadow")) == shadows
  }
}

// At noon the sun is 21° high, so the lowest blade tip, 35 m up, is 91 m north of the tower.
test "a day's sweep comes as near to its tower as the noon shadow does" {
  tab = open_tab("/")
  sweep = tab.bounding_boxes(css(".sweep"))[0]
  gap = foot_of(tab, "T1").1 - sweep.y - sweep.height
  expect (gap / pixels_to_the_meter(tab)).is_near(91.0, 2.0)
}

test "only the stopped turbines have shadows that stand still" {
  tab = open_tab("/")
  propose(tab)
  motions = [1, 2, 3, 4].map(
    n => tab.attribute(css("g:nth-child({n}) > g > .shadow"), "data-motion") else ""
  )
  expect motions == ["turning", "still", "turning", "still"]
}

test "one finger taps the plan's buttons and its ground, and doesn't pan from a button" {
  set_time_limit(120s)
  tab = open_phone()
  scale = pixels_to_the_meter(tab)
  tab.tap("Zoom out")
  expect (pixels_to_the_meter(tab) / scale).is_near(0.5, 0.01)
  (before, button) = (foot_of(tab, "T1"), middle(tab.bounding_box("Add house")))
  land(tab, 1, button)
  slide(tab, 1, button, 100.0)
  tab.finger_up()
  expect foot_of(tab, "T1") == before

  tab.tap("Add house")
  expect tab.count(css(".house")) == 5
  land(tab, 1, (60.0, 340.0))
  tab.finger_up()
  expect foot_of(tab, "House 6").0.is_near(60.0, 1.0)
}
