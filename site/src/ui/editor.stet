// The street that's being edited, with its history and the selection. It's saved in the browser.
//
// A drag or a slider shows a draft, which is saved when it's let go. So the whole gesture is one
// step to undo.
import storage
import extra/undo
import ../rules/banner { Sizes }
import ../rules/house { Apartment, House }
import ../rules/luck { Luck }
import ../rules/sample
import ../rules/scene { Scene }
import ../rules/street { Street }

pub table Panel | label: Str {
  bays          | "Bays"
  floors        | "Floors"
  parts         | "Doors & cornices"
  windows       | "Windows"
  finish        | "Shops & paint"
  households    | "Households"
}

const storage_key = "street"

live slot = storage.slot(storage_key, sample.street(), on.outside_change: forget_history())

// What was saved when the page loaded, if it couldn't be read. The next save takes its place.
pub var unread: Text? = if @slot.is_unreadable { Storage.get(:local, storage_key) } else { none }

var draft: Street? = none

// The houses from before a run of stretches, until the street is changed in some other way.
var unstretched: List<House>? = none

var history = undo.History<Street>.new(max_steps: 200)
var selected_id = 2
var selected_apartment = Apartment { level: 0, unit: 0 }
pub var panel = Panel.bays

pub live saved = @slot.value
pub live street = @draft else @saved
pub live scene = Scene(@street)
pub live frame = @street.frame()
pub live can_undo = @history.can_undo()
pub live can_redo = @history.can_redo()

// If the selected house or apartment has gone, as after an undo, the first one stands in for it.
pub live position = @street.position_of(@selected_id) else 0
pub live house = @street.houses[@position]
pub live plot = @scene.plots[@position]

pub live household = @plot.households.first_where(each => each.apartment == @selected_apartment)
  else @plot.households[0]

pub fn select(id: Int) { @selected_id = id }

pub fn select_apartment(apartment: Apartment) {
  @selected_apartment = apartment
  @panel = :households
}

pub fn open(chosen: Panel) { @panel = chosen }

pub fn dismiss_unread() { @unread = none }

pub fn fresh_luck() -> Luck { Luck { seed: u32(Random.below(1 << 32)) } }

// Undoing past another tab's work would erase it.
fn forget_history() {
  @draft = none
  @unstretched = none
  @history.clear()
}

pub fn preview(make_change: fn(edit Street)) {
  var changed = copy @street
  make_change(edit changed)
  @draft = changed
  @unstretched = none
}

// Each stretch in a run starts from the same widths, or its rounding would add up.
pub fn preview_length(length: Int) {
  before = @unstretched else @street.houses
  var changed = Street { ..@street, houses: before }
  changed.stretch_to(length)
  @draft = changed
  @unstretched = before
}

// A tab that the browser has frozen doesn't hear of another's work. If this finds some, that's
// shown from now on, and the result is false.
pub fn check_is_current() -> Bool {
  shown = copy @saved
  @slot.read_again()
  @saved == shown
}

// A change that was made to an older street is dropped, and the result is false.
fn save(version: Street) -> Bool {
  if not check_is_current() { return false }
  @slot.set(version)
  true
}

// Keeps the draft, if there is one. Returns false if another tab's work took its place.
pub fn settle() -> ignorable Bool {
  changed = replace(edit @draft, none) else return true
  if changed == @saved { return true }
  @history.record(@saved)
  save(changed)
}

pub fn change(make_change: fn(edit Street)) -> ignorable Bool {
  if not settle() { return false }
  preview(make_change)
  settle()
}

// This doesn't end a run of stretches, so that trying one wall after another keeps the proportions.
pub fn set_sizes(sizes: Sizes) -> ignorable Bool {
  @draft = Street { ..@street, sizes }
  settle()
}

// A gesture names its house, since another may be selected before it's over.
pub fn preview_house(id: Int, make_change: fn(edit House)) {
  at = @street.position_of(id) else return
  preview(changed => make_change(edit changed.houses[at]))
}

pub fn change_house(make_change: fn(edit House)) {
  at = @position
  change(changed => make_change(edit changed.houses[at]))
}

pub fn step_back() {
  settle()
  var earlier = copy @saved
  if @history.undo(edit earlier) { restore(earlier) }
}

pub fn step_forward() {
  settle()
  var later = copy @saved
  if @history.redo(edit later) { restore(later) }
}

fn restore(version: Street) {
  @unstretched = none
  _ = save(version)
}
