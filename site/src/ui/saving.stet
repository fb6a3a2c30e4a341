// Keeps the street in the browser, where every tab shares it.
import storage
import ../rules/sample
import ../rules/street { Street }
import ./editor

const storage_key = "street"

live slot = storage.slot(storage_key, sample.street(), on.outside_change: editor.start_over())

// The street that a reload would show.
pub live street = @slot.value

// What was saved when the page loaded, if it couldn't be read. The next save takes its place.
pub var unread: Text? = if @slot.is_unreadable { Storage.get(:local, storage_key) } else { none }

pub fn dismiss_unread() { @unread = none }

// A tab that the browser has frozen doesn't hear of another's work. If this finds some, that's
// shown from now on, and the result is false.
pub fn check_is_current() -> Bool {
  shown = copy @street
  @slot.read_again()
  @street == shown
}

// A change that was made to an older street is dropped, and the result is false.
pub fn save(changed: Street) -> Bool {
  if not check_is_current() { return false }
  @slot.set(changed)
  true
}
