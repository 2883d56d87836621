import test_tabs { BrowserTab, css, open_tab, role, wait }
import ../rules/farm { with_shared_names, with_stray_stops }
import ./plan { piece }
import ./summary { enter, figures, flicker_minutes, propose }
import ./turbine_lane { clips }

with test_tabs

fn choose(tab: BrowserTab, item: Str) {
  tab.click("Farm")
  tab.click(item)
}

pub fn open_file(tab: BrowserTab, contents: [u8]) {
  tab.add_file("farm.json", "application/json", contents)
  tab.type(css("input[type=file]"), "farm.json")
  wait(100ms)
}

test "a saved farm opens in another browser, with its stops" {
  tab = open_tab("/")
  propose(tab)
  choose(tab, "Save to a file")
  other = open_tab("/", browser: "laptop")
  open_file(other, tab.downloads()[0].body)
  expect flicker_minutes(other) == [28, 20, 30, 15, 20] and figures(other)[3] == "7 stops, 1 locked"
}

test "a file that isn't a farm changes nothing" {
  tab = open_tab("/")
  choose(tab, "Save to a file")
  open_file(tab, tab.downloads()[0].text().replace(`"allowance":30`, `"allowance":-1`))
  expect tab.is_visible("That isn’t a farm that this page saved, so nothing was changed.")
  expect tab.is_disabled("Undo")
}

test "a new turbine doesn't get stray stops, from a file or from the browser's storage" {
  tab = open_tab("/")
  if each(true, false) {
    open_file(tab, with_stray_stops)
  } else {
    tab.store(:local, "farm", with_stray_stops)
    tab.reload()
  }

  tab.press_in("Add turbine", "enter")
  expect tab.texts(css(".turbine .name")) == ["T1", "T2"]
  expect clips(tab, "T1") == ["T1 locked stop 08:50–09:10"] and clips(tab, "T2").is_empty()
}

test "turbines that shared a name keep their own stops, from a file or from the browser's storage" {
  tab = open_tab("/")
  if each(true, false) {
    open_file(tab, with_shared_names)
  } else {
    tab.store(:local, "farm", with_shared_names)
    tab.reload()
  }

  expect tab.texts(css(".track .name")).flat_map(name => clips(tab, name)) == [
    "T3 locked stop 08:50–09:10",
    "T3 (3) stop 10:00–10:10",
    "T3 (2) stop 11:00–11:10",
    "t3 (4) stop 12:00–12:10",
  ]
}

test "the stops download as a spreadsheet" {
  tab = open_tab("/")
  choose(tab, "Download the stops as CSV")
  expect tab.downloads()[0].text().lines()[1..]
    == ["T1,2027-02-10 08:50,2027-02-10 09:10,20,yes,413.3,UTC+00:00"]
}

test "a turbine's name is written so that a spreadsheet shows it as it is" {
  tab = open_tab("/")
  tab.focus(piece("T1"))
  for name in ["Sørfjell", "3-4"] {
    enter(tab, "Name", name)
    choose(tab, "Download the stops as CSV")
  }

  expect tab.downloads()[0].text().lines()[1].starts_with("Sørfjell,")
  expect tab.downloads()[0].body.starts_with("\u{feff}Turbine,")
  expect tab.downloads()[1].text().lines()[1].starts_with(`"'3-4",`)
}

test "an empty plan says what to do, and can be undone" {
  tab = open_tab("/")
  choose(tab, "Start an empty plan")
  expect tab.is_visible("Add a turbine, and a house near it")
    and tab.is_visible("There are no homes yet")
  expect figures(tab) == ["0 kWh", "0.0% of the day’s output", "0 min", "0 stops, 0 locked"]
  expect tab.is_disabled("Propose stops")
  tab.click("Undo")
  expect flicker_minutes(tab) == [28, 50, 76, 43, 45]
}

test "a look at the example doesn't cost the planner her farm" {
  tab = open_tab("/")
  propose(tab)
  choose(tab, "Open the example")
  tab.reload()
  expect figures(tab)[0] == "5,022 kWh"
}

test "nothing replaces a farm with work in it until the planner agrees" {
  set_time_limit(120s)
  tab = open_tab("/")
  match each("stop", "allowance") {
    "stop" => tab.click("Add a stop to T3")
    else => enter(tab, "Minutes allowed at Old Forge", "5")
  }

  (way, hers) =
    (each("Open the example", "Start an empty plan", "Open"), tab.stored(:local, "farm"))
  for answer in ["Cancel", "Replace it"] {
    if way == "Open" { open_file(tab, with_stray_stops) } else { choose(tab, way) }
    expect tab.stored(:local, "farm") == hers
    tab.click(answer)
    expect (tab.stored(:local, "farm") == hers) == (answer == "Cancel")
  }

  tab.click("Undo")
  expect tab.stored(:local, "farm") == hers
}

test "the example on any date, and an empty plan, are replaced with no question" {
  tab = open_tab("/")
  tab.click("Next day")
  choose(tab, "Start an empty plan")
  expect tab.count(css(".house")) == 0
  choose(tab, "Open the example")
  expect tab.count(css(".house")) == 5
}

// Takes each of the Farm menu's offers of a farm that couldn't be read.
fn unread_farms(tab: BrowserTab) -> List<Text> {
  tab.click("Farm")
  offers = tab.texts(role(:menuitem)).filter(item => item.contains("couldn’t be read"))
  tab.press("escape")
  before = tab.downloads().size
  for offer in offers { choose(tab, offer) }
  tab.downloads()[before..].map(file => file.body.utf8_lossy())
}

test "a farm that can't be read is offered as a file, even after an edit and a reload" {
  tab = open_tab("/")
  tab.click("Next day")
  expect unread_farms(tab).is_empty()
  text = each("not a farm", "\u{feff} \{\"name\": \"Sørfjell\r\n")
  tab.store(:local, "farm", text)
  tab.reload()
  expect unread_farms(tab) == [text]
  tab.press_in(piece("Old Forge"), "left")
  expect tab.stored(:local, "farm") != text and unread_farms(tab) == [text]
  tab.reload()
  expect unread_farms(tab) == [text]
}

test "so is each of several, whichever tab saved over it, and while the storage is full" {
  (tab, other) = (open_tab("/"), open_tab("/"))
  for text in ["first", "second"] {
    other.store(:local, "farm", text)
    other.click("Next day")
  }

  expect unread_farms(tab) == ["first", "second"]
  tab.store(:local, "farm", "third")
  tab.set_storage_full(true)
  tab.click("Next day")
  expect unread_farms(tab) == ["first", "second", "third"]
}
