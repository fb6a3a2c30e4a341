// The picture, in a frame that scrolls, with the handles that stretch its houses.
import icons { Icon }
import viewport
import extra/panes/divider { Divider }
import ../art/lighting { Sky }
import ../art/picture { Picture }
import ../rules/bays { least_width, most_width }
import ../rules/floors { least_height, most_height }
import ../rules/geometry { Box }
import ./editor
import ./words { meters }

// How many centimeters of street the stage shows from top to bottom, before any zoom.
const usual_view = 2430.0

// The header and the dock need this many pixels.
const controls_height = 330

var zoom = 1.0

live stage_height = max(viewport.height - controls_height, viewport.height / 2)

// Pixels to a centimeter. It doesn't depend on the street, so it holds still during a drag.
live scale = F64(max(@stage_height - 14, 100)) / usual_view * @zoom
live frame = editor.street.frame()

fn pixels(centimeters: Int) -> F64 { F64(centimeters) * @scale }

// A drag moves in steps of 10 cm.
fn dragged(distance: Int) -> Int {
  10 * (F64(distance) / @scale / 10.0).round().to_int_clamped(-9999, 9999)
}

pub fn reveal_selection() { Window.scroll_into_view("selected-house") }

fn zoom_by(factor: F64) {
  @zoom = (@zoom * factor).clamp(0.02, 4.0)
  reveal_selection()
}

fn show_whole_street() {
  across = F64(viewport.width) / pixels(@frame.width())
  down = F64(@stage_height) / pixels(@frame.height())
  zoom_by(min(across, down) * 0.99)
}

pub view Stage() {
  sky = Sky.of(editor.street.light).top

  // The track doesn't shrink during a drag, or the stage could scroll out from under the pointer.
  track = pixels(max(@frame.width(), editor.saved.frame().width()))

  <section class="stage" aria-label="The street" style.height="{@stage_height}px">
    <div class="scroller" style.background-color="rgb({sky.red},{sky.green},{sky.blue})">
      <div class="track" style.width="{track}px">
        <div
          class="sheet"
          style.width="{pixels(@frame.width())}px"
          style.height="{pixels(@frame.height())}px"
        >
          <Picture scene={editor.scene} width="100%" height="100%"/>
          for at, plot in editor.scene.plots key plot.house.id {
            <Handles id={plot.house.id} number={at + 1} box={plot.outline()}/>
          }
        </div>
      </div>
    </div>
    <div class="stage-tools">
      <button
        class="icon ghost"
        aria-label="Zoom out"
        data-tip="Zoom out"
        disabled={@zoom <= 0.1}
        on.click={zoom_by(1.0 / 1.5)}
      >
        <Icon name={icons.zoom_out}/>
      </button>
      <button
        class="icon ghost"
        aria-label="Zoom in"
        data-tip="Zoom in"
        disabled={@zoom >= 4.0}
        on.click={zoom_by(1.5)}
      >
        <Icon name={icons.zoom_in}/>
      </button>
      if @zoom == 1.0 {
        <button class="ghost" on.click={show_whole_street()}>"Whole street"</button>
      } else {
        <button class="ghost" on.click={zoom_by(1.0 / @zoom)}>"Usual size"</button>
      }
    </div>
  </section>
}

// Covers a part of the street that's given in centimeters.
view Over(box: Box, children: view(), ...div) {
  <div
    class="over"
    style.left="{pixels(box.left - @frame.left)}px"
    style.bottom="{pixels(box.bottom - @frame.bottom)}px"
    style.width="{pixels(box.width())}px"
    style.height="{pixels(box.height())}px"
    ...
  >
    children()
  </div>
}

view Handles(id: Int, number: Int, box: Box) {
  var grabbed = box

  fn grab() {
    editor.settle()
    editor.select(id)
    @grabbed = box
  }

  fn widen(distance: Int) {
    width = (@grabbed.width() + dragged(distance)).clamp(least_width, most_width)
    editor.preview_house(house => house.width = width)
  }

  fn raise(distance: Int) {
    height = (@grabbed.height() - dragged(distance)).clamp(least_height, most_height)
    editor.preview_house(house => house.height = height)
  }

  is_selected = editor.house.id == id

  <Over box={box} class.selected={is_selected}>
    <button
      class="plain pick-house"
      aria-label="Select house {number}"
      aria-pressed={is_selected}
      on.click={editor.select(id)}
    ></button>
    <Divider
      class="handle side"
      label="Right wall of house {number}"
      size={box.width()}
      least={least_width}
      most={most_width}
      on.grab={grab()}
      on.move={widen(value)}
      on.release={editor.settle()}
    />
    if is_selected {
      <Divider
        class="handle roof"
        label="Roof of house {number}"
        is_stacked={true}
        size={box.height()}
        least={least_height}
        most={most_height}
        on.grab={grab()}
        on.move={raise(value)}
        on.release={editor.settle()}
      />
      <div id="selected-house" class="measure"><span>{meters(box.width())}</span></div>
    }
  </Over>
}
