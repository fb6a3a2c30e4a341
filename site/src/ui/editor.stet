// The street that's shown, and the edits that can be made to it and undone. Each edit works out a
// changed street from the saved one, and hands that to `land`.
import extra/undo
import ../rules/banner { Sizes }
import ../rules/luck { Luck }
import ../rules/scene { Scene }
import ../rules/street { Street }
import ./drafts { Control }
import ./saving
import ./stretches

pub const most_steps = 200

var history = undo.History<Street>.new(max_steps: most_steps)

pub live street = drafts.applied_to(saving.street)
pub live scene = Scene(@street)
pub live frame = @street.frame()
pub live can_undo = @history.can_undo()
pub live can_redo = @history.can_redo()

type Edit = change | stretch | sizes | undo_or_redo

// An edit that changes anything is saved, and is a step to undo. Returns false if another tab's
// work took its place.
fn land(kind: Edit, changed: Street) -> ignorable Bool {
  before = copy saving.street
  if changed != before {
    if kind != :undo_or_redo { @history.record(before) }
    if not saving.save(changed) { return false }
  }

  match kind {
    :change | :undo_or_redo => stretches.end_run()
    :stretch => stretches.continue_run(before.houses)

    // The run goes on, so that trying one wall after another keeps the proportions.
    :sizes => {}
  }

  true
}

pub fn change(make_change: fn(edit Street)) -> ignorable Bool {
  var changed = copy saving.street
  make_change(edit changed)
  land(:change, changed)
}

pub fn stretch_to(length: Int) {
  // If the slider is still held, its draft would hide this length.
  drafts.remove(:length)
  var stretched = copy saving.street
  stretches.stretch(edit stretched, length)
  land(:stretch, stretched)
}

pub fn set_sizes(sizes: Sizes) -> ignorable Bool { land(:sizes, Street { ..saving.street, sizes }) }

// Makes an edit of this control's draft, if it has one.
pub fn settle(control: Control) {
  amount = drafts.remove(control) else return
  if control == :length { stretch_to(amount) } else { change(it => control.apply(edit it, amount)) }
}

fn settle_all() {
  for control in drafts.controls() { settle(control) }
}

pub fn step_back() {
  settle_all()
  var earlier = copy saving.street
  if @history.undo(edit earlier) { land(:undo_or_redo, earlier) }
}

pub fn step_forward() {
  settle_all()
  var later = copy saving.street
  if @history.redo(edit later) { land(:undo_or_redo, later) }
}

// Another tab has changed the street. Undoing past its work would erase that.
pub fn start_over() {
  @history.clear()
  drafts.clear()
  stretches.end_run()
}

pub fn fresh_luck() -> Luck { Luck { seed: u32(Random.below(1 << 32)) } }
