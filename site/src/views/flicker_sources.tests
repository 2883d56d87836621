import test_tabs { BrowserTab, becomes_true, css, open_tab, wait }
import ../rules/example { example_farm }
import ../rules/farm { Farm, Turbine }
import ../rules/shadow { Point }
import ../testing/browsing { enter, open_farm, tab_to }
import ../testing/farms { large_farm }
import ../testing/panel {
  allow_hours, flicker_minutes, home_rows, is_uncovered, lies_between, propose, show_year,
}
import ../testing/parts { date_of }
import ../testing/stage { drag_piece, piece }

with test_tabs

const heading = "Where its flicker comes from"

fn rows_now(tab: BrowserTab) -> List<Text> { tab.texts(css(".flicker-sources tbody tr")) }

// This waits for the year's figures to catch up.
fn rows(tab: BrowserTab) -> List<Text> {
  wait(400ms)
  rows_now(tab)
}

fn rows_of(tab: BrowserTab, house: Str) -> List<Text> {
  tab.focus(piece(house))
  rows(tab)
}

const curlew: List<Text> = [
  "T2 62 min 77 h 2 min",
  "T3 0 min 14 h 26 min",
  "T4 14 min 87 h 43 min",
  "Total 76 min 179 h 11 min",
]

test "each turbine that reaches a house in the year has a row, and looking changes nothing" {
  tab = open_tab("/")
  saved = tab.stored(:local, "farm")
  expect rows_of(tab, "Curlew Farm") == curlew and tab.is_visible(heading)
  expect tab.texts(css(".flicker-sources th")) == ["Turbine", "This date", "In 2027"]
  expect tab.stored(:local, "farm") == saved and tab.is_disabled("Undo")
}

test "the figures count the stops as they stand" {
  set_time_limit(120s)
  tab = open_tab("/")
  expect rows_of(tab, "Heather Lea")
    == ["T1 28 min 44 h 17 min", "T2 0 min 31 h 42 min", "Total 28 min 75 h 59 min"]
  tab.click("T1 locked stop 08:50–09:10")
  tab.click("Unlock")
  tab.click("Remove")
  expect rows_of(tab, "Heather Lea")
    == ["T1 46 min 44 h 35 min", "T2 0 min 31 h 42 min", "Total 46 min 76 h 17 min"]
}

test "the table and the headline follow a proposal, and its Undo" {
  set_time_limit(120s)
  tab = open_tab("/")
  show_year(tab)
  allow_hours(tab, "Old Forge", "30")
  propose(tab)
  expect rows_of(tab, "Old Forge")
    == ["T1 0 min 36 h 38 min", "T2 20 min 53 h 20 min", "Total 20 min 89 h 58 min"]
  expect tab.is_visible("Every home is within its daily allowance")
  tab.click("Undo")
  expect rows_now(tab) == ["T1 0 min …", "T2 50 min …", "Total 50 min …"]
  expect rows(tab)[1] == "T2 50 min 53 h 50 min"
  expect tab.is_visible("4 homes are over their daily allowance")
}

test "a turbine keeps its row when stops take all of its flicker away" {
  set_time_limit(300s)
  tab = open_tab("/")
  enter(tab, "Minutes allowed at Old Forge", "0")
  tab.focus(piece("Old Forge"))
  tab.click("Propose the year")
  wait(10s)
  expect rows(tab) == ["T1 0 min 0 h 0 min", "T2 0 min 0 h 0 min", "Total 0 min 0 h 0 min"]
}

test "another year has its own figures, and another date of it keeps them" {
  set_time_limit(120s)
  tab = open_tab("/")
  expect rows_of(tab, "The Manse").last() == "Total 43 min 111 h 9 min"
  enter(tab, "Date", "2028-06-21")
  expect rows_now(tab) == ["T2 0 min …", "T3 0 min …", "T4 0 min …", "Total 0 min …"]
  leap: List<Text> = [
    "T2 0 min 37 h 44 min",
    "T3 0 min 21 h 33 min",
    "T4 0 min 53 h 10 min",
    "Total 0 min 112 h 27 min",
  ]
  expect rows(tab) == leap and tab.is_visible("In 2028")
  tab.click("Next day")
  expect rows_now(tab) == leap
}

test "the rows follow a turbine's name, and its removal" {
  set_time_limit(120s)
  tab = open_tab("/")
  tab.focus(piece("T2"))
  enter(tab, "Name", "West Hill")
  tab.focus(piece("T4"))
  tab.click("Remove")
  expect rows_of(tab, "Curlew Farm")
    == ["West Hill 62 min 77 h 2 min", "T3 0 min 14 h 26 min", "Total 62 min 91 h 28 min"]

  tab.click("Undo")
  expect rows(tab)[2] == "T4 14 min 87 h 43 min"
  tab.click("Redo")
  expect rows_now(tab) == ["West Hill 62 min …", "T3 0 min …", "Total 62 min …"]
}

test "a house that no shadow reaches all year has a sentence instead" {
  set_time_limit(120s)
  tab = open_tab("/")
  sentence = "No shadow reaches it in 2027."
  tab.focus(piece("The Manse"))
  enter(tab, "North, m", "2000")
  expect rows(tab).is_empty() and tab.is_visible(sentence) and not tab.is_visible(heading)
  enter(tab, "North, m", "2001")
  expect tab.texts(css(".flicker-sources")) == [catching_up]
  tab.click("Undo")
  tab.click("Undo")
  expect rows_now(tab) == ["T2 43 min …", "Total 43 min …"] and not tab.is_visible(sentence)
  expect rows(tab) == [
    "T2 43 min 37 h 45 min",
    "T3 0 min 21 h 2 min",
    "T4 0 min 52 h 22 min",
    "Total 43 min 111 h 9 min",
  ]
}

test "a date with no shadow says so, and the table still has the year" {
  tab = open_tab("/")
  enter(tab, "Date", "2027-06-21")
  expect tab.is_visible("There’s no shadow to stop for.")
  expect rows_of(tab, "Curlew Farm").last() == "Total 0 min 179 h 11 min"
  expect tab.is_visible("No shadow reaches it on this date.")
}

test "where shadows overlap, a row takes the repeats off" {
  tab = open_tab("/")
  expect rows_of(tab, "Beck Cottage") == [
    "T2 0 min 17 h 59 min",
    "T3 30 min 16 h 39 min",
    "T4 43 min 45 h 5 min",
    "Less overlap −28 min −13 h 53 min",
    "Total 45 min 65 h 50 min",
  ]
  enter(tab, "Date", "2027-06-21")
  expect rows_now(tab)[3..] == ["Less overlap 0 min −13 h 53 min", "Total 0 min 65 h 50 min"]
}

test "another house never has the last one's year" {
  tab = open_tab("/")
  expect rows_of(tab, "Curlew Farm") == curlew and not tab.is_visible(catching_up)
  tab.focus(piece("Heather Lea"))
  expect rows_now(tab) == ["T1 28 min …", "Total 28 min …"] and tab.is_visible(catching_up)

  // This leaves Heather Lea as its year is being worked out.
  wait(55ms)
  expect rows_of(tab, "Curlew Farm") == curlew
}

test "a drag changes the date's figures at once, and the year's wait until it ends" {
  set_time_limit(120s)
  tab = open_tab("/")
  expect rows_of(tab, "Curlew Farm") == curlew
  drag_piece(tab, "Curlew Farm", "The Manse")
  dragged = rows(tab)
  expect dragged.all(row => row.ends_with(" min …")) and flicker_minutes(tab)[2] != 76
  expect dragged.last() == "Total {flicker_minutes(tab)[2]} min …"
  if each(true, false) {
    tab.press("escape")
    expect rows_now(tab) == curlew
  } else {
    tab.pointer_up()
    expect rows_now(tab) == dragged and rows(tab).all(row => row.ends_with(" min"))
  }
}

test "another tab's change shows" {
  set_time_limit(120s)
  (tab, other) = (open_tab("/"), open_tab("/"))
  expect rows_of(tab, "Curlew Farm") == curlew
  other.focus(piece("T4"))
  other.click("Remove")

  // That clears this tab's selection.
  tab.press_in(piece("Curlew Farm"), "enter")
  expect rows(tab).last() == "Total 62 min 91 h 28 min"
}

// Reads a figure such as "−1 h 5 min" back as minutes.
fn minutes_in(figure: Str) -> Int {
  if figure.strip_prefix("−") is some(rest) { return -minutes_in(rest) }
  numbers = figure.replace(",", "").words().list().filter_map(word => word.to_int())
  match numbers {
    [minutes] => minutes
    [hours, minutes] => hours * 60 + minutes
    else => panic("not a figure")
  }
}

test "on a large farm, each column adds up to the figure that the tabs give the home" {
  set_time_limit(180s)
  tab = open_farm(large_farm())
  propose(tab)
  on_date = flicker_minutes(tab)
  show_year(tab)
  _ = home_rows(tab)
  in_year = tab.texts(css(".year-homes td:nth-child(2) span")).map(figure => minutes_in(figure))
  for (index, house) in [
    (4, "Beck Cottage"), (16, "House 17"), (17, "House 18"), (35, "House 36"),
  ] {
    _ = rows_of(tab, house)
    for (column, total) in [(2, on_date[index]), (3, in_year[index])] {
      cells = tab.texts(css(".flicker-sources td:nth-child({column})")).map(it => minutes_in(it))
      expect cells.last() == total and cells[..cells.size - 1].sum() == total
    }
  }
}

const total_row = ".flicker-sources tbody tr:last-child"

// This is for a window that's 720 high.
fn shows_total(tab: BrowserTab) -> Bool {
  lies_between(tab, css(total_row), tab.bounding_box(css("#details")).y, 720.0)
}

// Goes to Curlew Farm's details, in a small window.
fn curlew_details(farm: Farm) -> BrowserTab {
  tab = open_farm(farm)
  tab.resize(1280, 720)
  tab.press_in(piece("Curlew Farm"), "enter")
  wait(400ms)
  tab
}

// Thirty turbines with long names shade Curlew Farm, nearly all of them on the open date.
fn ringed_farm() -> Farm {
  moor = example_farm()
  turbines = List.filled_by(30, i => Turbine {
    name: "Blackmoor_Edge_Community_Turbine_{i}",
    place: Point { east: i * 40 - 250, north: -60 },
    model: :large,
  })

  var ringed = Farm(moor.location, moor.date, turbines: turbines)
  ringed.houses = large_farm().houses
  ringed
}

// The heights are those of a house's settings, with a row of shadows and without.
test "in a small window the table makes the details no taller, and both Propose buttons show" {
  (date, height) = each(("2027-02-10", 236.7), ("2027-06-21", 193.5))
  tab = curlew_details(example_farm().on(date_of(date)))
  expect tab.bounding_box(css("#details")).y >= 720.0 - height
  expect is_uncovered(tab, "Propose stops") and is_uncovered(tab, "Propose the year")
  expect lies_between(tab, css(".flicker-sources h3"), 0.0, 720.0)
}

test "scrolling reaches the total and each home's allowance" {
  tab = curlew_details(example_farm())
  expect not shows_total(tab) and not is_uncovered(tab, "Minutes allowed at Beck Cottage")
  tab.scroll_by(css("#details h2"), 0.0, 400.0)
  tab.scroll_by(css(".verdict"), 0.0, 400.0)
  expect shows_total(tab) and rows(tab) == curlew
  for _, house in example_farm().houses {
    expect is_uncovered(tab, "Minutes allowed at {house.name}")
  }
}

test "the keyboard reaches each home's allowance, and brings it out from under the details" {
  set_time_limit(120s)
  tab = curlew_details(example_farm())
  (period, field) =
    each(("This date", "Minutes allowed"), ("The year 2027", "Hours a year allowed"))
  tab.press_in(period, "enter")
  for _, house in example_farm().houses {
    tab_to(tab, "{field} at {house.name}")
    expect is_uncovered(tab, "{field} at {house.name}")
  }

  expect rows(tab) == curlew
}

test "the keyboard reaches the total" {
  tab = curlew_details(example_farm())
  tab_to(tab, css(".flicker-sources .lines"))
  expect shows_total(tab) and rows(tab) == curlew
  tab_to(tab, "Minutes allowed at Heather Lea", key: "shift+tab")
  expect is_uncovered(tab, "Minutes allowed at Heather Lea")
}

test "with very many shadows and homes, all of both can still be reached" {
  set_time_limit(240s)
  tab = curlew_details(ringed_farm())
  expect rows(tab).size == 32 and is_uncovered(tab, "Propose the year")
  tab_to(tab, css(".flicker-sources .lines"))
  tab.press("end")
  expect becomes_true(5s, () => shows_total(tab))
  for house in ["House 40", "House 20", "Heather Lea"] {
    tab.focus("Minutes allowed at {house}")
    expect is_uncovered(tab, "Minutes allowed at {house}")
  }
}

test "the table fits a phone, however long the turbines' names are" {
  set_time_limit(240s)
  tab = curlew_details(each(example_farm(), ringed_farm()))
  tab.resize(360, 740)
  expect rows(tab).last()?.starts_with("Total ") == true
  expect not tab.overflows_horizontally(css("html, .panel, #details, .lines, .flicker-sources td"))
}
