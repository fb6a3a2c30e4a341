// The street that's being edited, with its history.
//
// A slider or a handle that's held shows a draft, which is saved when it's let go. Each has a draft
// of its own, so the whole gesture is one step to undo, whatever else happens meanwhile.
import extra/undo
import ../rules/banner { Sizes }
import ../rules/house { House }
import ../rules/luck { Luck }
import ../rules/scene { Scene }
import ../rules/street { Street }
import ./saving

// A slider or a handle, with the id of its house if it has one.
pub type Control =
  | length
  | age
  | neighborliness
  | width(Int)
  | height(Int)
  | most_bays(Int)
  | alley(Int)
  | wall(Int)
  | roof(Int)

pub const most_steps = 200

// Where each control that's held has been moved to.
var drafts = Map<Control, Int>()

// The houses from before a run of stretches, until the street is changed in some other way.
var unstretched: List<House>? = none

var history = undo.History<Street>.new(max_steps: most_steps)

pub live street = with_drafts()
pub live scene = Scene(@street)
pub live frame = @street.frame()
pub live can_undo = @history.can_undo()
pub live can_redo = @history.can_redo()

pub fn fresh_luck() -> Luck { Luck { seed: u32(Random.below(1 << 32)) } }

// Undoing past another tab's work would erase it.
pub fn start_over() {
  @drafts.clear()
  @unstretched = none
  @history.clear()
}

// A house may have been removed while its control was held.
fn edit_house(edit design: Street, id: Int, make_change: fn(edit House)) {
  at = design.position_of(id) else return
  make_change(edit design.houses[at])
}

fn Control.apply(self, edit design: Street, amount: Int) {
  match self {
    :length => stretch(edit design, amount)
    :age => design.age = amount
    :neighborliness => design.neighborliness = amount
    :width(id) | :wall(id) => edit_house(edit design, id, it => it.width = amount)
    :height(id) | :roof(id) => edit_house(edit design, id, it => it.height = amount)
    :most_bays(id) => edit_house(edit design, id, it => it.bay_limit = amount)
    :alley(id) => edit_house(edit design, id, it => it.alley = amount)
  }
}

// Each stretch in a run starts from the same widths, or its rounding would add up.
fn stretch(edit design: Street, length: Int) {
  if @unstretched is some(houses) { design.houses = houses }
  design.stretch_to(length)
}

fn with_drafts() -> Street {
  var design = copy saving.street
  for control, amount in @drafts { control.apply(edit design, amount) }
  design
}

pub fn preview(control: Control, amount: Int) { @drafts[control] = amount }

pub fn discard(control: Control) { _ = @drafts.swap_remove(control) }

// Makes this a step to undo. Returns false if another tab's work took its place.
fn keep(changed: Street) -> Bool {
  if changed == saving.street { return true }
  @history.record(saving.street)
  saving.save(changed)
}

pub fn change(make_change: fn(edit Street)) -> ignorable Bool {
  var changed = copy saving.street
  make_change(edit changed)
  @unstretched = none
  keep(changed)
}

// This doesn't end a run of stretches, so that trying one wall after another keeps the proportions.
pub fn set_sizes(sizes: Sizes) -> ignorable Bool { keep(Street { ..saving.street, sizes }) }

// Keeps this control's draft, if it has one.
pub fn settle(control: Control) {
  amount = @drafts.swap_remove(control) else return
  before = @unstretched else saving.street.houses
  is_kept = change(design => control.apply(edit design, amount))
  if is_kept and control == :length { @unstretched = before }
}

fn settle_all() {
  for control in @drafts.keys() { settle(control) }
}

pub fn step_back() {
  settle_all()
  var earlier = copy saving.street
  if @history.undo(edit earlier) { restore(earlier) }
}

pub fn step_forward() {
  settle_all()
  var later = copy saving.street
  if @history.redo(edit later) { restore(later) }
}

fn restore(version: Street) {
  @unstretched = none
  _ = saving.save(version)
}
