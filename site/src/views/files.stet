// Saving the farm to a file, opening one, and starting afresh.
import browser
import icons { Icon }
import json
import uploads
import widgets/dialog
import widgets/menus
import widgets/toasts
import ../rules/audit { Audit }
import ../rules/example { example_farm }
import ../rules/farm { Farm }
import ../rules/timetable
import ../rules/wording { planned_over, unplanned_over, yearly_over }
import ../state/auditor
import ../state/editor
import ../state/saving
import ../state/selection
import ../state/viewport

pub view FileTools() {
  <uploads.FileButton
    class="ghost"
    accept=".json,application/json"
    multiple={false}
    on.files={for file in value { open(file) }}
  >
    <Icon name={icons.folder_open}/><span class="word">"Open"</span>
  </uploads.FileButton>
  <menus.Menu class="ghost">
    view label() { <Icon name={icons.menu}/><span class="word">"Farm"</span> }
    <menus.MenuItem on.click={download(json.encode(editor.farm), "wind-farm.json")}>
      "Save to a file"
    </menus.MenuItem>
    <menus.MenuItem disabled={editor.farm.stops.is_empty()} on.click={ask_for_csv()}>
      "Download the stops as CSV"
    </menus.MenuItem>
    <menus.MenuItem on.click={switch_to(Farm(editor.location, editor.date))}>
      "Start an empty plan"
    </menus.MenuItem>
    <menus.MenuItem on.click={switch_to(example_farm())}>"Open the example"</menus.MenuItem>
    <UnreadFarms/>
  </menus.Menu>
}

// This is drawn afresh each time that the menu opens.
view UnreadFarms() {
  var texts = saving.unread_texts()

  for index, text in @texts key index {
    <menus.MenuItem on.click={download(text, "unread-farm.json")}>
      "Download the farm that couldn’t be read"
      if @texts.size > 1 { " ({index + 1} of {@texts.size})" }
    </menus.MenuItem>
  }
}

fn download(text: Str, name: Str) { Files.download(File([text], name)) }

action ask_for_csv() {
  skip if running

  if auditor.current is none {
    toasts.show("Checking the years that have stops before the download…")
  }

  loop {
    audit = await auditor.up_to_date()
    if not audit.is_clear() and not await is_wanted_anyway(audit) { return }

    // If another tab has saved since, the answer was about a farm that's gone, so this starts
    // again.
    saving.read_again()
    if auditor.is_current(audit) { return download_csv(audit) }
  }
}

pub fn is_wanted_anyway(audit: Audit) -> Bool {
  var found = "{planned_over(audit.planned.size)}. {unplanned_over(audit.unplanned.size)}. "
  found.add("{yearly_over(audit.homes_over().size)}. ")
  if audit.earliest_over() is some(date) { found.add("The earliest date is {date}. ") }
  await dialog.confirm(
    "Download stops that leave a home over an allowance?",
    detail: "{found}Turbines that are run from this CSV would give a home more flicker than it agreed to.",
    accept: "Download anyway",
    is_destructive: true,
  )
}

// The claims in app.stet say when this may be called.
pub fn download_csv(audit: Audit) { download(timetable.to_csv(audit.farm), "stops.csv") }

action open(file: File) {
  queue if running

  if await Files.read_text(file) is some(text) and json.try_decode<Farm>(text) is some(opened) {
    switch_to(opened)
  } else {
    toasts.show("That isn’t a farm that this page saved, so nothing was changed.", kind: :error)
  }
}

// The browser keeps one farm, and Undo doesn't outlast a reload, so this asks first.
action switch_to(other: Farm) {
  queue if running

  if has_own_work() and other != editor.farm {
    agrees = await dialog.confirm(
      "Replace this farm?",
      detail: "Undo only brings it back for a while. To keep it, cancel and save it to a file.",
      accept: "Replace it",
      is_destructive: true,
    )
    if not agrees { return }
  }

  selection.clear()
  if editor.change((edit farm) => farm = other) == :saved {
    toasts.show("Undo brings back the farm that you had.")
  }

  viewport.show_all()
}

fn has_own_work() -> Bool {
  var example = example_farm()
  example.date = editor.date
  editor.farm != example and not editor.farm.places().is_empty()
}
