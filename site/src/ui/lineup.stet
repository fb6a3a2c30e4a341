// The houses in a row of chips, to pick from and reorder, with the buttons that add and remove
// them.
import icons { Icon }
import extra/sortable { Sortable }
import ../art/palette { Palette }
import ../rules/house { House }
import ../rules/street { most_houses }
import ./editor
import ./selection
import ./zoom

fn number_of(id: Int) -> Int { (editor.street.position_of(id) else 0) + 1 }

fn go_to(id: Int) {
  selection.select_house(id)
  zoom.reveal_selection()
}

fn add(house: House) {
  at = selection.position
  if not editor.change(street => _ = street.add_after(at, house)) { return }
  go_to(editor.street.houses[at + 1].id)
}

fn add_new() {
  add(House.invent(0, editor.fresh_luck()).beside(selection.house))
}

// A copy has the same rules and parts, but different people live in it.
fn duplicate() {
  add(House { ..selection.house, luck: editor.fresh_luck(), choices: [] })
}

fn remove() {
  at = selection.position
  editor.change(street => _ = street.houses.remove(at))
  go_to(editor.street.houses[min(at, editor.street.houses.size - 1)].id)
}

fn move(plan: sortable.Move<Int>) {
  editor.change(street => plan.apply(edit street.houses, house => house.id))
  go_to(plan.id)
}

pub view Lineup() {
  is_full = editor.street.is_full()

  <div class="lineup">
    <Sortable
      class="chips"
      label="Houses, from left to right"
      flow={:across}
      items={editor.street.houses}
      id={house => house.id}
      name={house => "{house.paint.label} house"}
      on.move={move(value)}
    >
      view row(house) {
        wall = Palette.of(house.paint).wall.lighter(15)
        <button
          class="plain chip-button"
          aria-label="Go to house {number_of(house.id)}"
          aria-pressed={house.id == selection.house.id}
          style.background-color="rgb({wall.red},{wall.green},{wall.blue})"
          on.click={go_to(house.id)}
        >
          "{number_of(house.id)}"
        </button>
      }
    </Sortable>
    <div class="actions">
      if is_full {
        <small class="muted">"A street has at most {most_houses} houses."</small>
      }
      <button class="small" disabled={is_full} on.click={add_new()}>
        <Icon name={icons.plus}/>"Add a house"
      </button>
      <button class="small ghost" disabled={is_full} on.click={duplicate()}>
        <Icon name={icons.copy_plus}/>"Duplicate"
      </button>
      <button class="small ghost" disabled={editor.street.houses.size == 1} on.click={remove()}>
        <Icon name={icons.trash_2}/>"Remove"
      </button>
    </div>
  </div>
}
