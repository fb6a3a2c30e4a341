// A run of stretches. Each stretch in a run starts from the same widths, or its rounding would add
// up, and houses that had reached their narrowest or widest would lose their proportions.
import ../rules/house { House }
import ../rules/street { Street }

// The houses from before the run, if one is under way.
var unstretched: List<House>? = none

pub fn stretch(edit street: Street, length: Int) {
  if @unstretched is some(houses) { street.houses = houses }
  street.stretch_to(length)
}

// Call this when a stretch has landed, with the houses from before it.
pub fn continue_run(houses: [House]) {
  if @unstretched is none { @unstretched = copy houses }
}

pub fn end_run() { @unstretched = none }
