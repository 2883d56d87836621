// The farm as the browser keeps it, which all tabs share, and any that it couldn't read.
import storage
import widgets/toasts
import ../rules/example { example_farm }
import ../rules/farm { Farm }
import ./editor

live slot = storage.slot("farm", example_farm(), on.outside_change: editor.hear_other_tab())

pub live farm = @slot.value
pub live is_unreadable = @slot.is_unreadable

// Takes in any save of another tab's that this one has missed, as a frozen or busy tab does.
pub fn read_again() { @slot.read_again() }

// Returns false, and says so, if this tab had missed another's save. Only editor.stet may call it.
pub fn save(changed: Farm) -> Bool {
  seen = copy @slot.value
  read_again()
  if @slot.value != seen {
    toasts.show(
      "Another tab had changed the farm, so that wasn’t done. Here it is as it stands now.",
      kind: :warning,
    )
    return false
  }

  @slot.set(changed)
  true
}

// The saved farms that couldn't be read, oldest first. Before the slot saves over such a text, it
// copies it to "farm.unread", or if that's in use to "farm.unread.2", and so on.
pub fn unread_texts() -> List<Text> {
  var keys = Storage.keys(:local).filter(key => key.starts_with("farm.unread"))
  keys.sort_by(key => (key.size, key[..]))
  if @is_unreadable { keys.push("farm") }
  keys.filter_map(key => Storage.get(:local, key))
}
