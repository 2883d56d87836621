import test_tabs { BrowserTab, css, open_tab, wait }
import ../rules/example { example_farm }
import ../rules/farm { Farm }
import ../testing/browsing { enter, open_farm, save_elsewhere, stored_farm }
import ../testing/farms { large_farm }
import ../testing/panel { figures, flicker_minutes, propose }
import ../testing/parts { clip, date_of, track_of }
import ../testing/proposals { with_date_proposed }

with test_tabs

// At 9 m/s, T2 makes 2,604 kW and the others 1,240 kW each. Beck Cottage is shaded for 30 minutes
// by T3 and for 43 by T4, but for only 45 in all.
test "the example's figures are right" {
  tab = open_tab("/")
  expect flicker_minutes(tab) == [28, 50, 76, 43, 45]
  expect tab.is_visible("4 homes are over their daily allowance")
  expect figures(tab) == ["413 kWh", "0.3% of the day’s output", "20 min", "1 stop, 1 locked"]

  // That's 48 minutes of T1, 53 + 92 of T2, 32 of T3, and 16 + 45 of T4.
  expect tab.is_visible("Stopping for every shadow would cost 9,207 kWh.")
}

test "a proposal brings every home within its allowance, and can be undone" {
  tab = open_tab("/")
  propose(tab)
  expect flicker_minutes(tab) == [28, 20, 30, 15, 20]
  expect tab.is_visible("Every home is within its daily allowance")
  expect figures(tab) == ["5,022 kWh", "3.3% of the day’s output", "155 min", "7 stops, 1 locked"]

  propose(tab)
  expect tab.is_visible(
    "Every home is already within its allowance, and nothing cheaper was found."
  )
  tab.click("Undo")
  expect figures(tab)[0] == "413 kWh" and tab.is_disabled("Undo")
  tab.click("Redo")
  expect figures(tab)[0] == "5,022 kWh"

  tab.click("Clear unlocked")
  expect figures(tab)[3] == "1 stop, 1 locked" and tab.is_disabled("Clear unlocked")
}

// The proofs end at `day_proposal.propose` and `clear_unlocked`, so this goes on from there.
test "Propose and Clear unlocked store just what the rules give" {
  var moor = example_farm()
  for date in ["2027-12-22", "2027-12-21"] {
    moor.date = date_of(date)
    moor.set_track(3, track_of([clip(100, 200), clip(750, 760)]))
    moor.set_locked(3, 1, true)
  }

  tab = open_farm(moor)
  propose(tab)
  moor = with_date_proposed(moor)
  expect stored_farm(tab) == moor and flicker_minutes(tab) == [0, 20, 30, 15, 0]

  tab.click("Clear unlocked")
  moor.clear_unlocked()
  expect stored_farm(tab) == moor and figures(tab)[3] == "1 stop, 1 locked"
}

test "a proposal takes in what another tab locks while it's on its way" {
  (first, second) = (open_tab("/"), open_tab("/"))
  second.click("Add a stop to T3")
  first.click("Propose stops")
  second.click("Lock")
  wait(100ms)
  expect stored_farm(first).track(3).locked_clips().map(it => (it.start, it.end)) == [(948, 958)]
  expect flicker_minutes(second) == [28, 20, 30, 15, 20]
}

test "an allowance that's entered is used, even if Enter wasn't pressed" {
  tab = open_tab("/")
  enter(tab, "Minutes allowed at Old Forge", "50")
  expect tab.is_visible("3 homes are over their daily allowance")
  tab.type("Minutes allowed at Heather Lea", "0")
  propose(tab)
  expect flicker_minutes(tab) == [0, 50, 30, 15, 20]
}

test "an allowance that makes no sense is turned down" {
  tab = open_tab("/")
  for text in ["-1", "1441", "ten", ""] {
    tab.type("Minutes allowed at Old Forge", text)
    tab.press("tab")
    expect tab.texts(css(".tally"))[1] == "50 / 20"
  }

  expect tab.is_disabled("Undo") and tab.value("Minutes allowed at Old Forge") == "20"
}

test "an allowance goes to the right home in a sorted table" {
  tab = open_tab("/")
  tab.click(css("th button", text: "Home"))
  enter(tab, "Minutes allowed at Beck Cottage", "7")
  expect tab.texts(css(".homes .name"))[0] == "Beck Cottage"
  expect tab.texts(css(".tally")) == ["28 / 30", "50 / 20", "76 / 30", "43 / 15", "45 / 7"]
}

test "work outlasts a reload, and Undo never erases another tab's" {
  first = open_tab("/")
  propose(first)
  second = open_tab("/")
  enter(second, "Minutes allowed at Old Forge", "5")
  expect first.is_visible("1 home is over its daily allowance") and first.is_disabled("Undo")
  first.reload()
  expect figures(first)[0] == "5,022 kWh" and first.value("Minutes allowed at Old Forge") == "5"
}

test "a home's bar shows its flicker, what it would be without stops, and its allowance" {
  tab = open_tab("/")
  (whole, left, mark) = (
    tab.bounding_boxes(css(".unstopped"))[0],
    tab.bounding_boxes(css(".bars .left"))[0],
    tab.bounding_boxes(css(".mark"))[0],
  )
  expect (left.width / whole.width).is_near(28.0 / 46.0, 0.01)
  expect ((mark.x + mark.width / 2.0 - whole.x) / whole.width).is_near(30.0 / 46.0, 0.01)
  expect tab.texts(css(".meter.over")) == ["50 min", "76 min", "43 min", "45 min"]
  expect tab.texts(css(".house.over .name"))
    == ["Old Forge", "Curlew Farm", "The Manse", "Beck Cottage"]
  propose(tab)
  expect tab.count(css(".meter.over, .house.over")) == 0
}

test "a click lands, even if the entry that it ends leaves no shadow on any home" {
  tab = open_tab("/")
  propose(tab)
  tab.type("Latitude, °N", "89")
  tab.click("Clear unlocked")
  expect figures(tab)[3] == "1 stop, 1 locked"
}

fn table_offset(tab: BrowserTab) -> F64 {
  tab.bounding_box(css(".homes")).y - tab.bounding_box(css(".summary")).y
}

test "the buttons and the table stay where they are, whatever the summary has to say" {
  tab = open_tab("/")
  (width, height) = each((1280, 800), (360, 740))
  tab.resize(width, height)
  before = table_offset(tab)
  within = with_date_proposed(example_farm())
  unshaded = example_farm().on(date_of("2027-06-21"))
  for farm in [within, unshaded, Farm(within.location, within.date), large_farm()] {
    save_elsewhere(tab, farm)
    expect table_offset(tab).is_near(before, 0.5)
  }
}

test "the headline keeps to one line, so the buttons below it stay put" {
  set_time_limit(120s)
  tab = open_farm(each(example_farm(), large_farm()))
  tab.resize(1280, 720)
  expect tab.bounding_box(css(".verdict")).height < 30.0
  propose(tab)
  expect tab.is_visible("Every home is within its daily allowance")
  expect tab.bounding_box(css(".verdict")).height < 30.0
}
