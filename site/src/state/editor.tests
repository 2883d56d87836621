import json
import test_tabs { BrowserTab, css, open_tab, wait }
import ../rules/example { example_farm }
import ../testing/browsing { enter, save_elsewhere }
import ../testing/panel { figures }
import ../testing/parts { clip, track_of }
import ../testing/stage { drag, drag_piece, piece }

with test_tabs

// Another tab removes a turbine and a house, and locks a new stop. A tab that's frozen in the
// background doesn't hear of that.
fn work_unheard(tab: BrowserTab) -> Text {
  var theirs = example_farm()
  theirs.remove(:turbine(3))
  theirs.remove(:house(2))
  theirs.set_track(2, track_of([clip(600, 630)]))
  theirs.set_locked(2, 0, true)
  save_elsewhere(tab, theirs, is_heard: false)
  json.encode(theirs)
}

test "a tab that has slept doesn't erase what another saved meanwhile" {
  tab = open_tab("/")
  tab.hide()
  _ = work_unheard(tab)
  tab.show()
  tab.click("Next day")
  tab.reload()
  expect tab.texts(css(".track .name")) == ["T1", "T2", "T4"]
}

type Edit =
  | open_date
  | undo
  | redo
  | propose
  | clear
  | add_stop
  | draw_stop
  | nudge_stop
  | lock_stop
  | remove_stop
  | add_house
  | drag_house
  | allow
  | wind
  | remove_turbine

fn make(tab: BrowserTab, change: Edit) {
  match change {
    :open_date => tab.click("Next day")
    :undo => tab.click("Undo")
    :redo => tab.click("Redo")
    :propose => tab.click("Propose stops")
    :clear => tab.click("Clear unlocked")
    :add_stop => tab.click("Add a stop to T4")
    :draw_stop => drag(tab, "T2", 590.0, 640.0)
    :nudge_stop => tab.press_in("T3 stop 15:48–15:58", "right")
    :lock_stop => tab.press_in("T3 stop 15:48–15:58", "l")
    :remove_stop => tab.press_in("T3 stop 15:48–15:58", "delete")
    :add_house => tab.press_in("Add house", "enter")
    :drag_house => {
      drag_piece(tab, "Old Forge", "Curlew Farm")
      tab.pointer_up()
    }
    :allow => enter(tab, "Minutes allowed at Old Forge", "5")
    :wind => enter(tab, "Wind, m/s", "5")
    :remove_turbine => tab.press_in(piece("T2"), "delete")
  }

  wait(100ms)
}

test "no kind of edit is saved over a farm that the planner hasn't seen" {
  set_time_limit(120s)
  tab = open_tab("/")
  for step in ["Add a stop to T3", "Add a stop to T2", "Undo"] { tab.click(step) }
  saved = work_unheard(tab)
  make(tab, Edit.all[each(0..Edit.all.size)])
  expect tab.stored(:local, "farm") == saved
  expect tab.texts(css(".toast"))
    == ["Another tab had changed the farm, so that wasn’t done. Here it is as it stands now. ×"]
  expect figures(tab)[3] == "2 stops, 2 locked" and tab.is_visible("Site")
  expect tab.is_disabled("Undo") and tab.is_disabled("Redo")
}

test "while the browser's storage is full, edits still add up, and are saved once there's room" {
  tab = open_tab("/")
  tab.click("Add a stop to T1")
  tab.set_storage_full(true)
  for step in ["Add a stop to T2", "Add a stop to T3"] { tab.click(step) }
  tab.set_storage_full(false)
  tab.click("Add a stop to T4")
  tab.reload()
  expect figures(tab)[3] == "5 stops, 1 locked"
}
