import test_tabs { BrowserTab, css, open_tab, wait }
import ../rules/example { example_farm }
import ../testing/browsing { ask_for_stops, enter, open_farm, save_elsewhere, stored_farm }
import ../testing/farms { with_hours }
import ../testing/panel {
  all_clear, allow_hours, figures, finish, flicker_minutes, home_rows, is_working, listed, propose,
  show_year, start, totals, warnings,
}
import ../testing/parts { clip, date_of, locked, track_of }
import ../testing/stage { drag_piece, piece }

with test_tabs

const overtaken =
  "The farm changed while 2027 was being proposed, so none of that proposal was kept."

fn propose_year(tab: BrowserTab) {
  start(tab, "Propose the year")
  finish(tab)
}

test "the example's year is proposed with no question, as one step, and 2028 is left alone" {
  set_time_limit(120s)
  tab = open_tab("/")
  enter(tab, "Date", "2028-06-21")
  tab.click("Add a stop to T3")
  enter(tab, "Date", "2027-02-10")
  before = stored_farm(tab)
  propose_year(tab)
  after = stored_farm(tab)
  expect after.stops.keys().count(date => date.year == 2027) == 191
  expect after.track(1).locked_clips() == [locked(530, 550)]
  expect after.stops[date_of("2028-06-21")] == before.stops[date_of("2028-06-21")]

  show_year(tab)
  expect totals(tab)[0] == "501,030 kWh"
  expect warnings(tab) == [all_clear[0], "191 dates with no stops are over", all_clear[2]]
  expect listed(tab, kind: "unplanned")[0].starts_with("2028-01-01 ")
  tab.click("Undo")
  expect stored_farm(tab) == before
  tab.click("Redo")
  expect stored_farm(tab) == after
}

test "with 30 hours each, the CSV needs no question, and proposing again asks first" {
  set_time_limit(120s)
  tab = open_tab("/")
  show_year(tab)
  for _, house in example_farm().houses { allow_hours(tab, house.name, "30") }
  propose_year(tab)
  expect tab.is_visible("2027 has its stops, and every home is within its allowances.")
  expect home_rows(tab).all(row => row.contains(" 0 dates over ") and row.ends_with(" within"))
  cost = totals(tab)[0].replace(",", "").strip_suffix(" kWh")?.to_int() else panic("not energy")
  expect 501_030 < cost <= 640_000 and warnings(tab) == all_clear
  expect ask_for_stops(tab).is_empty() and tab.downloads().size == 1

  planned = stored_farm(tab)
  propose(tab)
  expect warnings(tab) == all_clear
  tab.click("Propose the year")
  expect tab.is_visible("Replace the unlocked stops of 2027?")
  tab.click("Cancel")
  expect not is_working(tab)
  tab.click("Propose the year")
  tab.click("Replace them")
  finish(tab)
  expect tab.is_visible(
    "Every home is already within its allowances in 2027, and nothing cheaper was found."
  )
  expect stored_farm(tab) == planned
}

test "a home that's allowed no hours gets none from a date's proposal, once the year has room" {
  set_time_limit(120s)
  tab = open_farm(with_hours([none, 0]))
  propose(tab)
  expect figures(tab)[0] == "5,022 kWh"
  tab.click("Propose the year")
  tab.click("Replace them")
  finish(tab)
  show_year(tab)
  expect home_rows(tab)[1] == "Old Forge 0 dates over 0 h 0 min 90 h 28 min unstopped within"
  tab.click("Clear unlocked")
  expect home_rows(tab)[1].ends_with(" 50 min over")
  propose(tab)
  tab.click("This date")
  expect flicker_minutes(tab) == [28, 0, 30, 15, 20]
}

test "the CSV asks about a date that's been cleared, and about a new yearly allowance" {
  set_time_limit(120s)
  tab = open_tab("/")
  propose_year(tab)
  enter(tab, "Date", "2027-01-01")
  tab.click("Clear unlocked")
  expect listed(tab, kind: "unplanned")
    == ["2027-01-01 Old Forge 23 min over, Curlew Farm 50 min over, The Manse 68 min over"]
  expect ask_for_stops(tab) == [
    all_clear[0],
    "1 date with no stops is over",
    all_clear[2],
    "The earliest date is 2027-01-01",
  ]
  tab.click("Cancel")
  tab.click("Undo")
  expect ask_for_stops(tab).is_empty() and tab.downloads().size == 1

  show_year(tab)
  tab.type("Hours a year allowed at The Manse", "20")
  expect ask_for_stops(tab) == [all_clear[0], all_clear[1], "1 home is over a yearly allowance"]
}

test "it shows its progress on a phone, and can be canceled by keyboard, with nothing to undo" {
  tab = open_tab("/")
  tab.resize(360, 740)
  height = tab.bounding_box(css(".summary")).height
  tab.press_in("Propose the year", "enter")
  wait(105ms)
  expect tab.texts(css(".progress span")) == ["2027: 12%"]
  expect tab.bounding_box(css(".summary")).height == height
  expect not tab.overflows_horizontally(css("html, .year-button, .progress"))
  for key in ["tab", "enter"] { tab.press(key) }
  expect tab.is_visible("The proposal for 2027 was canceled, and none of it was kept.")
  expect tab.is_focused(css(".year-button"))
  finish(tab)
  expect tab.stored(:local, "farm") is none and tab.is_disabled("Undo")
}

test "an edit meanwhile stands, here or in another tab, heard or not, and no stop changes" {
  set_time_limit(120s)
  tab = open_tab("/")
  var edited = example_farm()
  edited.houses[2].place.east = -500
  start(tab, "Propose the year")
  match each("here", "heard", "unheard") {
    "here" => {
      tab.focus(piece("Old Forge"))
      enter(tab, "East, m", "-500")
      expect not is_working(tab)
    }
    "heard" => save_elsewhere(tab, edited)
    else => save_elsewhere(tab, edited, is_heard: false)
  }

  finish(tab)
  wait(1m)
  expect stored_farm(tab) == edited and tab.texts(css(".toast")) == ["{overtaken} ×"]
}

test "a yes isn't carried over to stops that another tab draws while the page is asking" {
  tab = open_tab("/")
  tab.click("Add a stop to T3")
  tab.click("Propose the year")
  var theirs = stored_farm(tab)
  theirs.set_track(4, track_of([clip(1, 2)]))
  save_elsewhere(tab, theirs, is_heard: each(true, false))
  tab.click("Replace them")
  finish(tab)
  expect stored_farm(tab) == theirs and tab.is_visible(overtaken)
}

test "a proposal that's ready during a drag waits, and is only kept if the drag is called off" {
  set_time_limit(120s)
  tab = open_tab("/")
  start(tab, "Propose the year")
  drag_piece(tab, "Old Forge", "Curlew Farm")
  wait(2s)
  is_called_off = each(false, true)
  if is_called_off { tab.press("escape") }
  tab.pointer_up()
  finish(tab)
  expect (stored_farm(tab).houses == example_farm().houses) == is_called_off
  expect stored_farm(tab).stops.size == if is_called_off { 191 } else { 1 }
}

test "another year can be opened meanwhile, here or in another tab, and stays open" {
  set_time_limit(120s)
  (tab, other) = (open_tab("/"), open_tab("/"))
  start(tab, "Propose the year")
  enter(each(tab, other), "Date", "2028-06-21")
  expect is_working(tab) and tab.has_text(css(".progress"), "2027: ")
  finish(tab)
  expect stored_farm(tab).stops.keys().map(date => Int(date.year)) == List.filled(191, 2027)
  expect tab.value("Date") == "2028-06-21" and other.value("Date") == "2028-06-21"
}

test "if two tabs propose at once, the first to finish is kept" {
  set_time_limit(120s)
  (first, second) = (open_tab("/"), open_tab("/"))
  start(first, "Propose the year")
  start(second, "Propose the year")
  finish(first)
  expect second.is_visible(overtaken) and not first.is_visible(overtaken)
  expect stored_farm(second).stops.size == 191
}
