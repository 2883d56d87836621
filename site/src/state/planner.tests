import test_tabs { BrowserTab, becomes_true, css, open_tab, wait }
import ../testing/browsing { enter, open_farm, save_elsewhere, stored_farm }
import ../testing/farms { crowded, large_farm, village, with_hours }
import ../testing/panel { figures, finish, flicker_minutes, is_working, propose, start }
import ../testing/parts { date_of }
import ../testing/proposals { with_date_proposed }
import ../testing/stage { drag_piece }

with test_tabs

const overtaken =
  "The farm changed while 2027-02-10 was being proposed, so none of that proposal was kept."

fn large_proposed() -> Farm { with_date_proposed(large_farm()) }

test "a long proposal shows its progress, and can be canceled by keyboard, with nothing to undo" {
  set_time_limit(120s)
  farm = village(each(1, 4))
  tab = open_farm(farm)
  (width, height) = each((1280, 720), (360, 740))
  tab.resize(width, height)
  before = tab.bounding_box(css(".summary")).height
  tab.press_in("Propose stops", "enter")
  wait(55ms)
  expect is_working(tab) and tab.has_text(css(".progress"), "2027-12-01: ")
  expect tab.bounding_box(css(".summary")).height == before
  expect not tab.overflows_horizontally(css("html, .summary, .progress"))
  for key in ["shift+tab", "enter"] { tab.press(key) }
  expect tab.is_visible("The proposal for 2027-12-01 was canceled, and none of it was kept.")
  wait(10s)
  expect not is_working(tab) and stored_farm(tab) == farm and tab.is_disabled("Undo")
}

test "another date can be opened meanwhile, and the stops go to their own, as one step" {
  set_time_limit(120s)
  tab = open_farm(large_farm())
  start(tab, "Propose stops")
  tab.click("Next day")
  expect tab.has_text(css(".progress"), "2027-02-10: ")
  finish(tab)
  expect stored_farm(tab) == large_proposed().on(date_of("2027-02-11"))
  expect tab.count(css(".toast")) == 0
  tab.click("Undo")
  expect stored_farm(tab) == large_farm() and tab.is_disabled("Undo")
}

test "an edit meanwhile stands, here or in another tab, heard or not, and no stop changes" {
  set_time_limit(120s)
  var edited = large_farm()
  tab = open_farm(edited)
  edited.wind = 5
  start(tab, "Propose stops")
  place = each("here", "heard", "unheard")
  if place == "here" {
    enter(tab, "Wind, m/s", "5")
  } else {
    save_elsewhere(tab, edited, is_heard: place == "heard")
  }

  expect is_working(tab) == (place == "unheard")
  finish(tab)
  expect stored_farm(tab) == edited and tab.count(css(".toast")) == 1
  expect tab.is_visible(overtaken) == (place != "unheard")
}

test "a proposal that's ready during a drag waits, and is only kept if the drag is called off" {
  set_time_limit(120s)
  tab = open_farm(large_farm())
  start(tab, "Propose stops")
  drag_piece(tab, "Beck Cottage", "Curlew Farm")
  wait(1s)
  is_called_off = each(false, true)
  if is_called_off { tab.press("escape") }
  tab.pointer_up()
  finish(tab)
  expect (stored_farm(tab).houses == large_farm().houses) == is_called_off
  expect stored_farm(tab).stops
    == (if is_called_off { large_proposed() } else { large_farm() }).stops
}

test "if two tabs propose at once, the first to finish is kept" {
  set_time_limit(120s)
  (first, second) = (open_farm(large_farm()), open_tab("/"))
  first.click("Propose stops")
  wait(20ms)
  start(second, "Propose stops")
  finish(second)
  expect second.is_visible(overtaken) and not first.is_visible(overtaken)
  expect stored_farm(second) == large_proposed()
}

test "a date's proposal that lands while the year's is on its way drops that" {
  set_time_limit(120s)
  tab = open_farm(large_farm())
  tab.click("Propose stops")
  tab.click("Propose the year")
  wait(35ms)
  expect tab.count(css("progress")) == 2
  finish(tab)
  expect stored_farm(tab) == large_proposed()
  expect tab.has_text(css(".toast"), "The farm changed while 2027 was being proposed")
}

test "a date's proposal keeps to what the year leaves, and pressing it again says so" {
  set_time_limit(120s)
  tab = open_farm(with_hours([none, none, 178]))
  propose(tab)
  expect flicker_minutes(tab) == [28, 20, 5, 15, 20] and figures(tab)[0] == "6,107 kWh"
  expect tab.count(css(".toast")) == 0
  propose(tab)
  expect tab.is_visible(
    "Every home is already within its daily allowance, and nothing cheaper was found that doesn’t spoil the year."
  )
  tab.click("Undo")
  expect figures(tab)[0] == "413 kWh" and tab.is_disabled("Undo")
}

// The start of each progress bar's words, which is its date or its year.
fn periods_under_way(tab: BrowserTab) -> List<Text> {
  tab.texts(css(".progress span")).map(words => "{words.cut(':').0}")
}

fn finish_crowded(tab: BrowserTab) { expect becomes_true(10s, () => not is_working(tab)) }

test "Propose stops ignores a press for another date until it's done" {
  set_time_limit(480s)
  tab = open_farm(crowded())
  start(tab, "Propose stops")
  tab.click("Next day")
  start(tab, "Propose stops")
  expect periods_under_way(tab) == ["2027-12-01"]
  finish_crowded(tab)
  wait(100ms)
  expect not is_working(tab) and stored_farm(tab).stops.keys() == [date_of("2027-12-01")]
  expect tab.value("Date") == "2027-12-02" and tab.count(css(".toast")) == 0
  tab.click("Previous day")
  expect figures(tab)[0] == "42,706 kWh"
}

fn start_both_on_crowded() -> BrowserTab {
  tab = open_farm(crowded())
  for button in ["Propose the year", "Propose stops"] { start(tab, button) }
  expect periods_under_way(tab) == ["2027-12-01", "2027"]
  tab
}

test "canceling the year's proposal leaves the date's to finish" {
  set_time_limit(480s)
  tab = start_both_on_crowded()
  tab.click(css(".year-button button", text: "Cancel"))
  expect periods_under_way(tab) == ["2027-12-01"]
  finish_crowded(tab)
  expect figures(tab)[0] == "42,706 kWh"
}

test "canceling the date's proposal leaves the year's running, and adds no stop" {
  set_time_limit(480s)
  tab = start_both_on_crowded()
  tab.click(css(".line button", text: "Cancel"))
  wait(100ms)
  expect periods_under_way(tab) == ["2027"]
  expect stored_farm(tab) == crowded() and tab.is_disabled("Undo")
}

test "Redo ends either proposal at once, with one message" {
  set_time_limit(480s)
  (button, period) = each(("Propose stops", "2027-12-01"), ("Propose the year", "2027"))
  tab = open_farm(crowded())
  tab.click("Add a stop to T1")
  with_stop = stored_farm(tab)
  tab.click("Undo")
  start(tab, button)
  tab.click("Redo")
  expect not is_working(tab)
  wait(10s)
  expect tab.texts(css(".toast"))
    == ["The farm changed while {period} was being proposed, so none of that proposal was kept. ×"]
  expect stored_farm(tab) == with_stop
  expect figures(tab)[0] == "434 kWh" and figures(tab)[3] == "1 stop, 0 locked"
}
