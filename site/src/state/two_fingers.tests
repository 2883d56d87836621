import random
import test_tabs { BrowserTab, css, wait }
import ../rules/example { example_farm }
import ../testing/browsing { open_phone, stored_farm }
import ../testing/panel { figures, flicker_minutes }
import ../testing/stage { foot_of, land, middle, pixels_to_the_meter, slide, spread }

with test_tabs

test "a pinch with either finger on a piece zooms the plan, and moves nothing" {
  set_time_limit(120s)
  tab = open_phone()
  (scale, spot) = (pixels_to_the_meter(tab), foot_of(tab, each("Curlew Farm", "T3")))
  (first, second) = each((spot, (spot.0 - 80.0, spot.1)), ((spot.0 - 80.0, spot.1), spot))
  spread(tab, first, second, 40.0)
  expect (pixels_to_the_meter(tab) / scale).is_near(2.0, 0.05) and tab.is_disabled("Undo")
  tab.reload()
  expect tab.stored(:local, "farm") is none and flicker_minutes(tab)[2] == 76
}

test "a second finger puts back what the first has dragged, and a new drag then works" {
  set_time_limit(120s)
  tab = open_phone()
  spot = foot_of(tab, "Curlew Farm")
  land(tab, 1, spot)
  slide(tab, 1, spot, 30.0)
  expect flicker_minutes(tab)[2] != 76
  land(tab, 2, (spot.0 - 80.0, spot.1))
  expect flicker_minutes(tab)[2] == 76
  tab.finger_up(finger: 2)
  slide(tab, 1, spot, 60.0)
  tab.finger_up()
  expect foot_of(tab, "Curlew Farm") == spot and tab.is_disabled("Undo")

  land(tab, 1, spot)
  slide(tab, 1, spot, 30.0)
  tab.finger_up()
  expect foot_of(tab, "Curlew Farm").0.is_near(spot.0 + 30.0, 1.0)
  tab.click("Undo")
  expect stored_farm(tab) == example_farm() and tab.is_disabled("Undo")
}

test "a pinch neither moves a stop nor draws one" {
  set_time_limit(120s)
  tab = open_phone()
  tab.press("p")
  wait(100ms)
  proposed = stored_farm(tab)
  stop = middle(tab.bounding_box("T2 stop 08:44–09:17"))
  spread(tab, (stop.0 + 60.0, stop.1), stop, 30.0)
  expect stored_farm(tab) == proposed
  empty = middle(tab.bounding_box(css("[aria-label='Track of T1']")))
  spread(tab, empty, (empty.0 + 40.0, empty.1), 30.0)
  expect stored_farm(tab) == proposed and figures(tab)[0] == "5,022 kWh"
  tab.click("Undo")
  expect figures(tab)[0] == "413 kWh" and tab.is_disabled("Undo")
}

// Every kind of thing that one finger could change the farm by.
table Spot    | target: Str                       | is_on_plan: Bool {
  ground      | ".scale"                          | true
  house       | "[aria-label='Old Forge'] .glow"  | true
  turbine     | "[aria-label='T3'] .foot"         | true
  tool        | "#plan .tools > :last-child"      | true
  zoom_button | "[aria-label='Zoom out']"         | true
  stop        | "#clip-2-0"                       | false
  track       | "[aria-label='Track of T1']"      | false
  add_stop    | "[aria-label='Add a stop to T3']" | false
  undo        | "[aria-label='Undo']"             | false
  idle_button | "[aria-label='Redo']"             | false
}

fn place_of(tab: BrowserTab, spot: Spot) -> (F64, F64) {
  middle(tab.bounding_box(css(spot.target)))
}

// The first finger may drag before the second lands, and either may go on after the other lifts.
test "no gesture of two fingers changes the farm, or adds a step to Undo" {
  set_time_limit(240s)
  first = Spot.all[each(0..Spot.all.size)]
  var rng = random.new(Int(first))
  tab = open_phone()
  tab.press("p")
  wait(100ms)
  proposed = stored_farm(tab)
  for second in Spot.all {
    tab.press_in("Show all", "enter")
    if rng.chance(0.3) { tab.tap("Add turbine") }
    spots = [place_of(tab, first), place_of(tab, second)]
    land(tab, 1, spots[0])
    if rng.chance(0.5) { slide(tab, 1, spots[0], 20.0) }
    land(tab, 2, (spots[1].0 + 1.0, spots[1].1))
    for finger in rng.sample([1, 2], 2) {
      if rng.chance(0.5) { slide(tab, finger, spots[finger - 1], -20.0) }
      tab.finger_up(finger: finger)
    }

    expect stored_farm(tab) == proposed
    tab.press("escape")
  }

  tab.press("ctrl+z")
  expect tab.is_disabled("Undo")
}

test "a pinch zooms the plan as far as the fingers spread, whatever they land on there" {
  set_time_limit(240s)
  tab = open_phone()
  spots = Spot.all.filter(spot => spot.is_on_plan)
  first = spots[each(0..spots.size)]
  for second in spots.filter(spot => spot != first) {
    tab.press_in("Show all", "enter")
    (from, to) = (place_of(tab, first), place_of(tab, second))
    (across, down) = ((to.0 - from.0).abs(), to.1 - from.1)
    scale = pixels_to_the_meter(tab) * (across + 40.0).hypot(down) / across.hypot(down)
    spread(tab, from, to, 20.0)
    expect (pixels_to_the_meter(tab) / scale).is_near(1.0, 0.01) and tab.is_disabled("Undo")
  }
}

test "a finger that joins a pinch after the first has lifted moves no piece either" {
  set_time_limit(120s)
  tab = open_phone()
  (house, turbine) = (foot_of(tab, "Curlew Farm"), foot_of(tab, "T2"))
  land(tab, 1, house)
  land(tab, 2, place_of(tab, :ground))
  tab.finger_up(finger: 1)
  land(tab, 3, turbine)
  slide(tab, 3, turbine, 30.0)
  tab.finger_up(finger: 2)
  slide(tab, 3, turbine, 60.0)
  expect flicker_minutes(tab) == [28, 50, 76, 43, 45]
  tab.finger_up(finger: 3)
  expect tab.stored(:local, "farm") is none and tab.is_disabled("Undo")
}

test "a finger on the ground places nothing once a second has landed, even off the plan" {
  set_time_limit(120s)
  tab = open_phone()
  tab.tap("Add house")
  ground = place_of(tab, :ground)
  land(tab, 1, ground)
  land(tab, 2, place_of(tab, :track))
  for finger in each([1, 2], [2, 1]) { tab.finger_up(finger: finger) }
  expect tab.count(css(".house")) == 5

  land(tab, 1, ground)
  tab.finger_up()
  expect tab.count(css(".house")) == 6
}
