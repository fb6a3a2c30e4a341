// The picture, in a frame that scrolls.
import icons { Icon }
import ../art/lighting { Sky }
import ../art/picture { Picture }
import ../art/routes
import ./editor
import ./handles { Apartments, Handles }
import ./saving
import ./thumbnails { Thumbnail }
import ./words
import ./zoom { pixels }

var shows_routes = false

pub view Stage() {
  (frame, sky) = (editor.frame, Sky.of(editor.street.light).top)

  // The track doesn't shrink during a drag, or the stage could scroll out from under the pointer.
  track = pixels(max(frame.width(), saving.street.frame().width()))

  <section class="stage" aria-label="The street" style.height="{zoom.stage_height}px">
    <div class="scroller">
      <div
        class="track"
        style.width="{track}px"
        style.background-color="rgb({sky.red},{sky.green},{sky.blue})"
      >
        <div
          class="sheet"
          style.width="{pixels(frame.width())}px"
          style.height="{pixels(frame.height())}px"
        >
          <Picture scene={editor.scene}/>
          if @shows_routes {
            <Thumbnail figures={[routes.draw(editor.scene.air, frame)]} box={frame}/>
          }
          for at, plot in editor.scene.plots key plot.house.id {
            <Handles id={plot.house.id} number={at + 1} box={plot.outline()}/>
          }
          <Apartments/>
        </div>
      </div>
    </div>
    <div class="notes">
      if words.fit(editor.street) is some(fit) { <p class="fit" role="status">{fit}</p> }
      if @shows_routes {
        <p class="key">"Red is in the way. Green is a basket's clear drop."</p>
      }
      if not @shows_routes and not editor.can_undo and not editor.can_redo {
        <p class="hint">"Click a house, and drag its " <b>"↔"</b> " to stretch it."</p>
      }
    </div>
    <Tools/>
  </section>
}

view Tools() {
  <div class="stage-tools">
    <button class="ghost" aria-pressed={@shows_routes} on.click={@shows_routes = not @shows_routes}>
      "Show routes"
    </button>
    <button
      class="icon ghost"
      aria-label="Zoom out"
      data-tip="Zoom out"
      disabled={not zoom.can_zoom_out}
      on.click={zoom.zoom_out()}
    >
      <Icon name={icons.zoom_out}/>
    </button>
    <button
      class="icon ghost"
      aria-label="Zoom in"
      data-tip="Zoom in"
      disabled={not zoom.can_zoom_in}
      on.click={zoom.zoom_in()}
    >
      <Icon name={icons.zoom_in}/>
    </button>
    <button
      class="ghost"
      on.click={if zoom.is_usual { zoom.show_whole_street() } else { zoom.show_usual_size() }}
    >
      if zoom.is_usual { "Whole street" } else { "Usual size" }
    </button>
  </div>
}
