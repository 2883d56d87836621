import json
import test_tabs { BrowserTab, css, open_tab }
import ../rules/example { example_farm }
import ../rules/track { clip, track_of }

with test_tabs

// Another tab removes a turbine and a house, and locks a new stop. A tab that's frozen in the
// background, or busy with a proposal, doesn't hear of that.
fn work_unheard(tab: BrowserTab) -> Text {
  var theirs = example_farm()
  theirs.remove(:turbine(3))
  theirs.remove(:house(2))
  theirs.set_track(2, track_of([clip(600, 630)]))
  theirs.set_locked(2, 0, true)
  saved = json.encode(theirs)
  tab.store(:local, "farm", saved, is_heard: false)
  saved
}

test "a tab that has slept doesn't erase what another saved meanwhile" {
  tab = open_tab("/")
  tab.hide()
  _ = work_unheard(tab)
  tab.show()
  tab.click("Next day")
  tab.reload()
  expect tab.texts(css(".track .name")) == ["T1", "T2", "T4"]
}
