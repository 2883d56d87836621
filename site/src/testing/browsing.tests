// Opening the page, reading what it has saved, and using its fields, keys and files.
import json
import test_tabs { BrowserTab, css, open_blank_tab, wait }
import ../rules/farm { Farm }

// Opens the page in a browser that has this text as its saved farm.
pub fn open_saved(text: Str) -> BrowserTab {
  tab = open_blank_tab()
  tab.store(:local, "farm", text)
  tab.visit("/")
  tab
}

pub fn open_farm(farm: Farm) -> BrowserTab { open_saved(json.encode(farm)) }

pub fn open_phone() -> BrowserTab {
  tab = open_blank_tab()
  tab.add_touch_screen()
  tab.resize(360, 740)
  tab.visit("/")
  tab
}

// Saves a farm as another tab would. A tab that's frozen doesn't hear of that.
pub fn save_elsewhere(tab: BrowserTab, farm: Farm, is_heard: Bool = true) {
  tab.store(:local, "farm", json.encode(farm), is_heard: is_heard)
}

pub fn stored_farm(tab: BrowserTab) -> Farm {
  json.decode<Farm>(tab.stored(:local, "farm") else panic("nothing is stored"))
}

pub fn enter(tab: BrowserTab, field: Str, text: Str) {
  tab.type(field, text)
  tab.press("enter")
}

pub fn tab_to(tab: BrowserTab, target: Str, key: Str = "tab") {
  for _ in 0..60 {
    tab.press(key)
    if tab.is_focused(target) { return }
  }

  panic("Tab doesn't reach it")
}

// Chooses an item of the Farm menu.
pub fn choose(tab: BrowserTab, item: Str) {
  tab.click("Farm")
  tab.click(item)
}

pub fn open_file(tab: BrowserTab, contents: [u8]) {
  tab.add_file("farm.json", "application/json", contents)
  tab.type(css("input[type=file]"), "farm.json")
  wait(100ms)
}

// Asks for the CSV, and returns what the page's question says is over, if it asks.
pub fn ask_for_stops(tab: BrowserTab) -> List<Text> {
  choose(tab, "Download the stops as CSV")
  csv_question(tab)
}

pub fn csv_question(tab: BrowserTab) -> List<Text> {
  wait(50ms)
  tab.texts(css("dialog.confirm p"))
    .flat_map(text => text.cut_text(". Turbines").0.split_text(". ").map(it => "{it}"))
}
