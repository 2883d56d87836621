import test_tabs { css, open_tab }
import ../testing/browsing { enter }
import ../testing/panel { figures, flicker_minutes, propose }
import ../testing/stage { clips, drag, piece }

with test_tabs

test "a stop says what it costs and whom it spares" {
  tab = open_tab("/")
  drag(tab, "T2", 930.0, 960.0)
  expect tab.is_visible("T2 stop · 30 min · 1,302 kWh")
  expect tab.texts(css(".spares li")) == ["Spares Curlew Farm 23 min", "Spares The Manse 20 min"]
  tab.click("Start a minute earlier")
  tab.click("End a minute later")
  tab.click("End a minute later")
  expect tab.texts(css(".stepper span")) == ["Start 15:29", "End 16:02"]

  drag(tab, "T2", 700.0, 730.0)
  expect tab.is_visible("This stop spares nobody.")
  tab.click("Remove")
  expect clips(tab, "T2") == ["T2 stop 15:29–16:02"] and tab.is_visible("Site")
}

test "a proposal leaves a locked stop alone, however useless, and replaces it once it's unlocked" {
  tab = open_tab("/")
  drag(tab, "T3", 700.0, 730.0)
  tab.click("Lock")
  expect tab.is_disabled("Remove") and tab.is_disabled("End a minute later")
  propose(tab)
  expect clips(tab, "T3")[0] == "T3 locked stop 11:40–12:10"
  expect tab.is_visible("Every home is within its daily allowance")

  tab.click("Unlock")
  propose(tab)
  expect figures(tab)[0] == "5,022 kWh" and tab.is_visible("Site")
}

test "a slower rotor flickers for longer, and a larger one costs more" {
  tab = open_tab("/")
  tab.focus(piece("T1"))
  enter(tab, "Minutes to stop", "10")
  expect flicker_minutes(tab)[0] == 36
  tab.type("Size", "4.2 MW")
  expect figures(tab)[0] == "868 kWh"
  expect tab.has_text(css(".inspector"), "It makes 2,604 kW in this wind, and gives up 868 kWh")
}

test "removing a turbine takes its shadows and its stops, and Undo brings them back" {
  tab = open_tab("/")
  tab.focus(piece("T1"))
  tab.click("Remove")
  expect flicker_minutes(tab) == [0, 50, 76, 43, 45] and figures(tab)[0] == "0 kWh"
  tab.click("Undo")
  expect clips(tab, "T1") == ["T1 locked stop 08:50–09:10"]
}

test "a house lists its shadows, and can be put at exact coordinates" {
  tab = open_tab("/")
  tab.focus(piece("Old Forge"))
  enter(tab, "East, m", "330")
  expect tab.texts(css(".passes button")) == ["T4 10:20–10:34", "T2 14:54–15:56"]
  tab.click("T4 10:20–10:34")
  expect tab.texts(css(".clock")) == ["10:27"]
}

test "a name that's half typed goes to its own house when another is clicked" {
  tab = open_tab("/")
  tab.focus(piece("Old Forge"))
  tab.type("Name", "New Forge")
  tab.click(css("[aria-label='The Manse'] .roof"))
  expect tab.value("Name") == "The Manse"
  tab.type("Name", "  ")
  tab.press("tab")
  expect tab.texts(css(".homes .name"))
    == ["Heather Lea", "New Forge", "Curlew Farm", "The Manse", "Beck Cottage"]
}

test "the site's wind sets the cost, its clock the times, and its latitude the shadows" {
  tab = open_tab("/")
  enter(tab, "Wind, m/s", "12")
  expect figures(tab)[0] == "667 kWh"
  enter(tab, "Clock, UTC+", "1")
  expect tab.is_visible(css("[aria-label='Flicker 09:27–10:17']"))
  enter(tab, "Longitude, °E", "12.9")
  expect tab.is_visible(css("[aria-label='Flicker 08:27–09:17']"))
  enter(tab, "Latitude, °N", "89")
  expect tab.is_visible("No shadow reaches a home on this date")
}

test "a name that's typed is kept when a finger taps another house" {
  tab = open_tab("/")
  tab.focus(piece("Old Forge"))
  tab.type("Name", "New Forge")
  tab.tap(css("[aria-label='The Manse'] .roof"))
  expect tab.texts(css(".homes .name"))[1] == "New Forge" and tab.value("Name") == "The Manse"
}

test "whatever is typed is kept, wherever a finger goes next, and a drag there still works" {
  set_time_limit(120s)
  tab = open_tab("/")
  (field, stored) = each(
    ("Wind, m/s", `"wind":7`),
    ("Minutes to stop", `"run_down":7`),
    ("Minutes allowed at Old Forge", `"allowance":7`),
  )
  if field == "Minutes to stop" { tab.focus(piece("T1")) }
  tab.type(field, "7")
  match each("house", "ground", "stop", "drag") {
    "house" => tab.tap(css("[aria-label='The Manse'] .roof"))
    "ground" => tab.tap(css(".layer.top"))
    "stop" => tab.tap("T1 locked stop 08:50–09:10")
    else => {
      lane = css("[aria-label='Track of T2']")
      tab.finger_down(lane, 20.0, 10.0)
      tab.finger_move(lane, 200.0, 10.0)
      tab.finger_up()
      expect clips(tab, "T2").size == 1
    }
  }

  expect (tab.stored(:local, "farm") else "").contains(stored)
}

test "another turbine's name is refused, with the reason, and a new turbine doesn't get one" {
  tab = open_tab("/")
  tab.focus(piece("T4"))
  for name in ["T3", " t3 "] {
    enter(tab, "Name", name)
    expect tab.value("Name") == "T4" and tab.is_disabled("Undo")
    expect tab.has_text(
      css(".toast"),
      "Another turbine already has that name, and the CSV couldn’t tell the two apart.",
    )
  }

  enter(tab, "Name", "t4")
  tab.focus(piece("T1"))
  enter(tab, "Name", "t5")
  tab.press_in("Add turbine", "enter")
  expect tab.texts(css(".track .name")) == ["t5", "T2", "T3", "t4", "T6"]
}

test "houses may share a name" {
  tab = open_tab("/")
  tab.focus(piece("Old Forge"))
  enter(tab, "Name", "Heather Lea")
  expect tab.texts(css(".homes .name"))[..2] == ["Heather Lea", "Heather Lea"]
}
