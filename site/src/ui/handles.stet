// What lies over the picture: buttons to select things, and handles to stretch them.
import extra/panes/divider { Divider }
import ../rules/bays { least_width, most_width }
import ../rules/floors { least_height, most_height }
import ../rules/geometry { Box }
import ./editor
import ./words { meters }
import ./zoom { pixels }

// A drag moves in steps of 10 cm.
fn dragged(distance: Int) -> Int {
  10 * (F64(distance) / zoom.scale / 10.0).round().to_int_clamped(-9999, 9999)
}

// Covers a part of the street that's given in centimeters.
view Over(box: Box, children: view(), ...div) {
  <div
    class="over"
    style.left="{pixels(box.left - editor.frame.left)}px"
    style.bottom="{pixels(box.bottom - editor.frame.bottom)}px"
    style.width="{pixels(box.width())}px"
    style.height="{pixels(box.height())}px"
    ...
  >
    children()
  </div>
}

pub view Handles(id: Int, number: Int, box: Box) {
  var grabbed = box

  fn grab() {
    editor.settle()
    editor.select(id)
    @grabbed = box
  }

  fn widen(distance: Int) {
    width = (@grabbed.width() + dragged(distance)).clamp(least_width, most_width)
    editor.preview_house(id, house => house.width = width)
  }

  fn raise(distance: Int) {
    height = (@grabbed.height() - dragged(distance)).clamp(least_height, most_height)
    editor.preview_house(id, house => house.height = height)
  }

  is_selected = editor.house.id == id

  <Over box={box} class.selected={is_selected}>
    <button
      class="plain pick-house"
      aria-label="Select house {number}"
      aria-pressed={is_selected}
      on.click={editor.select(id)}
    ></button>
    <Divider
      class="handle side"
      label="Right wall of house {number}"
      size={box.width()}
      least={least_width}
      most={most_width}
      on.grab={grab()}
      on.move={widen(value)}
      on.release={editor.settle()}
    />
    if is_selected {
      <Divider
        class="handle roof"
        label="Roof of house {number}"
        is_stacked={true}
        size={box.height()}
        least={least_height}
        most={most_height}
        on.grab={grab()}
        on.move={raise(value)}
        on.release={editor.settle()}
      />
      <div id="selected-house" class="measure" style.bottom="{pixels(editor.frame.bottom) + 4.0}px">
        <span>{meters(box.width())}</span>
      </div>
    }
  </Over>
}

// These are for the pointer. The keyboard has the list in the household's panel.
pub view Apartments() {
  for at, household in editor.plot.households key at {
    <Over
      box={household.wall().moved(editor.plot.left)}
      class="apartment"
      role="presentation"
      class.chosen={
        editor.panel == :households and household.apartment == editor.household.apartment
      }
      data-tip={words.nameplate(household)}
      on.click={editor.select_apartment(household.apartment)}
    />
  }
}
