// What lies over the picture: buttons to select things, and handles to stretch them.
import browser
import extra/panes/divider { Divider }
import ../rules/bays { least_width, most_width }
import ../rules/floors { least_height, most_height }
import ../rules/geometry { Box }
import ./drafts { Control }
import ./editor
import ./grip { grip }
import ./selection
import ./words { meters }
import ./zoom { pixels }

// A drag moves in steps of 10 cm.
fn dragged(distance: Int) -> Int {
  10 * (F64(distance) / zoom.scale / 10.0).round().to_int_clamped(-9999, 9999)
}

// Covers a part of the street that's given in centimeters.
view Over(box: Box, children: view(), ...div) {
  <div
    class="over"
    style.left="{pixels(box.left - editor.frame.left)}px"
    style.bottom="{pixels(box.bottom - editor.frame.bottom)}px"
    style.width="{pixels(box.width())}px"
    style.height="{pixels(box.height())}px"
    ...
  >
    children()
  </div>
}

// The divider's `on.release` comes at each repeat of a key, so the grip says when it's let go.
view Handle(control: Control, label: Str, size: Int, least: Int, most: Int, on.grab) {
  live hold = grip(control)
  live is_roof = control is :roof(_)
  var grabbed = size

  fn move(distance: Int) {
    growth = if @is_roof { -dragged(distance) } else { dragged(distance) }
    @hold.move_to((@grabbed + growth).clamp(least, most))
  }

  <Divider
    class={if @is_roof { "handle roof" } else { "handle side" }}
    label={label}
    is_stacked={@is_roof}
    size={size}
    least={least}
    most={most}
    on.grab={
      @grabbed = size
      on.grab()
    }
    on.move={move(value)}
    on.mount={@hold.follow(element)}
  />
}

pub view Handles(id: Int, number: Int, box: Box) {
  is_selected = selection.house.id == id

  <Over box={box} class.selected={is_selected}>
    <button
      class="plain pick-house"
      aria-label="Select house {number}"
      aria-pressed={is_selected}
      on.click={selection.select_house(id)}
    ></button>
    <Handle
      control={:wall(id)}
      label="Right wall of house {number}"
      size={box.width()}
      least={least_width}
      most={most_width}
      on.grab={selection.select_house(id)}
    />
    if is_selected {
      <Handle
        control={:roof(id)}
        label="Roof of house {number}"
        size={box.height()}
        least={least_height}
        most={most_height}
      />
      <div id="selected-house" class="measure" style.bottom="{pixels(editor.frame.bottom) + 4.0}px">
        <span>{meters(box.width())}</span>
      </div>
    }
  </Over>
}

// These are for the pointer. The keyboard has the list in the Households tab.
pub view Apartments() {
  for at, household in selection.plot.households key at {
    <Over
      box={household.wall().moved(selection.plot.left)}
      class="apartment"
      role="presentation"
      class.chosen={
        selection.tab == :households and household.apartment == selection.household.apartment
      }
      data-tip={words.nameplate(household)}
      on.click={selection.select_apartment(household.apartment)}
    />
  }
}
