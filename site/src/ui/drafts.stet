// A slider or a handle that's held shows a draft, which isn't saved until it's let go. Each has a
// draft of its own, so the whole gesture is one step to undo, whatever else happens meanwhile.
import ../rules/house { House }
import ../rules/street { Street }
import ./stretches

// A slider or a handle, with the id of its house if it has one.
pub type Control =
  | length
  | age
  | neighborliness
  | width(Int)
  | height(Int)
  | most_bays(Int)
  | alley(Int)
  | wall(Int)
  | roof(Int)

pub fn Control.apply(self, edit street: Street, amount: Int) {
  match self {
    :length => stretches.stretch(edit street, amount)
    :age => street.age = amount
    :neighborliness => street.neighborliness = amount
    :width(id) | :wall(id) => edit_house(edit street, id, it => it.width = amount)
    :height(id) | :roof(id) => edit_house(edit street, id, it => it.height = amount)
    :most_bays(id) => edit_house(edit street, id, it => it.bay_limit = amount)
    :alley(id) => edit_house(edit street, id, it => it.alley = amount)
  }
}

// A house may have been removed while its control was held.
fn edit_house(edit street: Street, id: Int, make_change: fn(edit House)) {
  at = street.position_of(id) else return
  make_change(edit street.houses[at])
}

// Where each control that's held has been moved to.
var amounts = Map<Control, Int>()

pub fn controls() -> List<Control> { @amounts.keys() }

pub fn applied_to(saved: Street) -> Street {
  var street = copy saved
  for control, amount in @amounts { control.apply(edit street, amount) }
  street
}

pub fn set(control: Control, amount: Int) { @amounts[control] = amount }

// Gives the draft's amount, if there was one.
pub fn remove(control: Control) -> ignorable Int? { @amounts.swap_remove(control) }

pub fn clear() { @amounts.clear() }
