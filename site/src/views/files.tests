import test_tabs { BrowserTab, css, open_tab, role, wait }
import ../testing/browsing {
  ask_for_stops, choose, csv_question, enter, open_farm, open_file, open_saved, save_elsewhere,
}
import ../testing/farms { two_date_farm, with_hours, with_shared_names, with_stray_stops }
import ../testing/panel { figures, flicker_minutes, propose, show_year }
import ../testing/stage { clips, piece }

with test_tabs

// The example's own date is over, so the page asks first.
fn download_anyway(tab: BrowserTab) {
  asked = ask_for_stops(tab)
  expect asked[0] == "1 planned date is over an allowance"
    and asked[3] == "The earliest date is 2027-01-01"
  tab.click("Download anyway")
}

test "a saved farm opens in another browser, with its stops" {
  tab = open_tab("/")
  propose(tab)
  choose(tab, "Save to a file")
  other = open_tab("/", browser: "laptop")
  open_file(other, tab.downloads()[0].body)
  expect flicker_minutes(other) == [28, 20, 30, 15, 20] and figures(other)[3] == "7 stops, 1 locked"
}

test "a file that isn't a farm changes nothing" {
  tab = open_tab("/")
  choose(tab, "Save to a file")
  open_file(tab, tab.downloads()[0].text().replace(`"allowance":30`, `"allowance":-1`))
  expect tab.is_visible("That isn’t a farm that this page saved, so nothing was changed.")
  expect tab.is_disabled("Undo")
}

// Opens a farm's text from the browser's storage in one run of a test, and from a file in another.
fn open_either_way(text: Str) -> BrowserTab {
  if each(true, false) { return open_saved(text) }
  tab = open_tab("/")
  open_file(tab, text)
  tab
}

test "a new turbine doesn't get stray stops, from a file or from the browser's storage" {
  tab = open_either_way(with_stray_stops)
  tab.press_in("Add turbine", "enter")
  expect tab.texts(css(".turbine .name")) == ["T1", "T2"]
  expect clips(tab, "T1") == ["T1 locked stop 08:50–09:10"] and clips(tab, "T2").is_empty()
}

test "turbines that shared a name keep their own stops, from a file or from the browser's storage" {
  tab = open_either_way(with_shared_names)
  expect tab.texts(css(".track .name")).flat_map(name => clips(tab, name)) == [
    "T3 locked stop 08:50–09:10",
    "T3 (3) stop 10:00–10:10",
    "T3 (2) stop 11:00–11:10",
    "t3 (4) stop 12:00–12:10",
  ]
}

test "the stops download as a spreadsheet" {
  tab = open_tab("/")
  download_anyway(tab)
  expect tab.downloads()[0].text().lines()[1..]
    == ["T1,2027-02-10 08:50,2027-02-10 09:10,20,yes,413.3,UTC+00:00"]
}

test "the CSV names the clock that was entered" {
  tab = open_tab("/")
  for hours in ["5.75", "-3.5"] {
    enter(tab, "Clock, UTC+", hours)
    download_anyway(tab)
  }

  expect tab.downloads().map(file => "{file.text().lines()[1].cut_last(',').1 else ""}")
    == ["UTC+05:45", "UTC-03:30"]
}

test "the CSV asks about dates with no stops, in a year that has some" {
  tab = open_farm(two_date_farm())
  expect ask_for_stops(tab) == [
    "No planned date is over an allowance",
    "189 dates with no stops are over",
    "No home is over a yearly allowance",
    "The earliest date is 2027-01-01",
  ]
  expect tab.downloads().is_empty()
}

// The Manse gets 111 h 9 min in 2027, and 112 h 27 min in 2028.
fn lenient_farm() -> Farm {
  var moor = with_hours([none, none, none, 112])
  for _, edit house in moor.houses { house.allowance = 1440 }
  moor
}

test "the CSV asks about a yearly allowance, even at once after it's entered" {
  tab = open_farm(lenient_farm())
  show_year(tab)
  wait(1s)
  tab.type("Hours a year allowed at The Manse", "111")
  expect ask_for_stops(tab) == [
    "No planned date is over an allowance",
    "No date without stops is over",
    "1 home is over a yearly allowance",
  ]
  expect tab.downloads().is_empty()
}

test "the CSV comes with no question while its years are within, even if the open year isn't" {
  tab = open_farm(lenient_farm())
  enter(tab, "Date", each("2027-06-21", "2028-02-12"))
  expect ask_for_stops(tab).is_empty() and tab.downloads().size == 1
  rows = tab.downloads()[0].text().lines().map(row => "{row}")
  expect rows[0].ends_with("kWh given up,Clock")
  expect rows.has("T1,2027-02-10 08:50,2027-02-10 09:10,20,yes,413.3,UTC+00:00")
}

const two_dates_over: List<Text> = [
  "2 planned dates are over an allowance",
  "189 dates with no stops are over",
  "No home is over a yearly allowance",
  "The earliest date is 2027-01-01",
]

fn an_hour_ahead() -> Farm {
  var moor = two_date_farm()
  moor.location.clock_offset = 1.0
  moor
}

test "the CSV asks first, even at once after a change, and saving the farm doesn't" {
  tab = open_farm(two_date_farm())
  wait(1s)
  tab.type("Clock, UTC+", "1")
  expect ask_for_stops(tab) == two_dates_over

  // The question can come while she's typing, so Enter mustn't agree to it.
  expect tab.is_focused("Cancel")
  tab.click("Cancel")
  wait(1s)
  expect tab.downloads().is_empty()

  expect ask_for_stops(tab) == two_dates_over
  tab.click("Download anyway")
  rows = tab.downloads()[0].text().lines().map(row => "{row}")
  expect rows[1..].all(row => row.ends_with(",UTC+01:00"))
  expect rows.any(row => row.contains(",2027-02-10 "))
    and rows.last()?.contains(",2027-02-11 ") == true
  expect rows == timetable.to_csv(an_hour_ahead()).lines().map(row => "{row}")

  choose(tab, "Save to a file")
  expect tab.downloads().map(file => file.name) == ["stops.csv", "wind-farm.json"]
}

test "the CSV goes by another tab's save, heard or not, before or during the check" {
  set_time_limit(120s)
  tab = open_farm(two_date_farm())
  is_heard = each(true, false)
  if each("before", "during") == "before" {
    wait(1s)
    save_elsewhere(tab, an_hour_ahead(), is_heard: is_heard)
    choose(tab, "Download the stops as CSV")
  } else {
    enter(tab, "Wind, m/s", "12")
    choose(tab, "Download the stops as CSV")
    save_elsewhere(tab, an_hour_ahead(), is_heard: is_heard)
  }

  expect csv_question(tab) == two_dates_over and tab.downloads().is_empty()
}

test "a yes isn't carried over to a farm that another tab saves while the page is asking" {
  tab = open_tab("/")
  expect ask_for_stops(tab)[0] == "1 planned date is over an allowance"
  save_elsewhere(tab, an_hour_ahead(), is_heard: each(true, false))
  tab.click("Download anyway")
  expect csv_question(tab) == two_dates_over and tab.downloads().is_empty()
  tab.click("Download anyway")
  expect tab.downloads().size == 1 and tab.downloads()[0].text().lines()[1].ends_with("UTC+01:00")
}

test "a turbine's name is written so that a spreadsheet shows it as it is" {
  tab = open_tab("/")
  tab.focus(piece("T1"))
  for name in ["Sørfjell", "3-4"] {
    enter(tab, "Name", name)
    download_anyway(tab)
  }

  expect tab.downloads()[0].text().lines()[1].starts_with("Sørfjell,")
  expect tab.downloads()[0].body.starts_with("\u{feff}Turbine,")
  expect tab.downloads()[1].text().lines()[1].starts_with(`"'3-4",`)
}

test "an empty plan says what to do, and can be undone" {
  tab = open_tab("/")
  choose(tab, "Start an empty plan")
  expect tab.is_visible("Add a turbine, and a house near it")
    and tab.is_visible("There are no homes yet")
  expect figures(tab) == ["0 kWh", "0.0% of the day’s output", "0 min", "0 stops, 0 locked"]
  expect tab.is_disabled("Propose stops")
  tab.click("Undo")
  expect flicker_minutes(tab) == [28, 50, 76, 43, 45]
}

test "a look at the example doesn't cost the planner her farm" {
  tab = open_tab("/")
  propose(tab)
  choose(tab, "Open the example")
  tab.reload()
  expect figures(tab)[0] == "5,022 kWh"
}

test "nothing replaces a farm with work in it until the planner agrees" {
  set_time_limit(120s)
  tab = open_tab("/")
  match each("stop", "allowance") {
    "stop" => tab.click("Add a stop to T3")
    else => enter(tab, "Minutes allowed at Old Forge", "5")
  }

  (way, hers) =
    (each("Open the example", "Start an empty plan", "Open"), tab.stored(:local, "farm"))
  for answer in ["Cancel", "Replace it"] {
    if way == "Open" { open_file(tab, with_stray_stops) } else { choose(tab, way) }
    expect tab.stored(:local, "farm") == hers
    tab.click(answer)
    expect (tab.stored(:local, "farm") == hers) == (answer == "Cancel")
  }

  tab.click("Undo")
  expect tab.stored(:local, "farm") == hers
}

test "the example on any date, and an empty plan, are replaced with no question" {
  tab = open_tab("/")
  tab.click("Next day")
  choose(tab, "Start an empty plan")
  expect tab.count(css(".house")) == 0
  choose(tab, "Open the example")
  expect tab.count(css(".house")) == 5
}

// Takes each of the Farm menu's offers of a farm that couldn't be read.
fn unread_farms(tab: BrowserTab) -> List<Text> {
  tab.click("Farm")
  offers = tab.texts(role(:menuitem)).filter(item => item.contains("couldn’t be read"))
  tab.press("escape")
  before = tab.downloads().size
  for offer in offers { choose(tab, offer) }
  tab.downloads()[before..].map(file => file.body.utf8_lossy())
}

test "a farm that can't be read is offered as a file, even after an edit and a reload" {
  tab = open_tab("/")
  tab.click("Next day")
  expect unread_farms(tab).is_empty()
  text = each("not a farm", "\u{feff} \{\"name\": \"Sørfjell\r\n")
  tab.store(:local, "farm", text)
  tab.reload()
  expect unread_farms(tab) == [text]
  tab.press_in(piece("Old Forge"), "left")
  expect tab.stored(:local, "farm") != text and unread_farms(tab) == [text]
  tab.reload()
  expect unread_farms(tab) == [text]
}

test "so is each of several, whichever tab saved over it, and while the storage is full" {
  (tab, other) = (open_tab("/"), open_tab("/"))
  for text in ["first", "second"] {
    other.store(:local, "farm", text)
    other.click("Next day")
  }

  expect unread_farms(tab) == ["first", "second"]
  tab.store(:local, "farm", "third")
  tab.set_storage_full(true)
  tab.click("Next day")
  expect unread_farms(tab) == ["first", "second", "third"]
}
