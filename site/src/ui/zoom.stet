// How big the street is on the screen.
import viewport
import ./editor
import ./saving

// How many centimeters of street the stage shows from top to bottom, before any zoom. It shows
// more if a house needs it.
const usual_view = 2430

// These are in pixels. The controls are the header and the dock together.
const controls_height = 330
const scrollbar_height = 14

const step = 1.5
const closest = 4.0

var factor = 1.0

pub live stage_height = max(viewport.height - controls_height, viewport.height / 2)
pub live is_usual = @factor == 1.0
pub live can_zoom_in = @factor < closest
pub live can_zoom_out = @factor > min(@whole_street, 1.0)

// Pixels to a centimeter. It goes by the saved street, so it holds still during a drag.
pub live scale = @usual_scale * @factor

live room = F64(max(@stage_height - scrollbar_height, 100))
live usual_scale = @room / F64(max(usual_view, saving.street.frame().height()))

// The factor at which all of the picture just fits.
live whole_street = min(
  F64(max(viewport.width - 1, 100)) / F64(editor.frame.width()),
  @room / F64(editor.frame.height()),
) / @usual_scale

pub fn pixels(centimeters: Int) -> F64 { F64(centimeters) * @scale }

pub fn reveal_selection() { Window.scroll_into_view("selected-house") }

fn set(new_factor: F64) {
  @factor = new_factor
  reveal_selection()
}

pub fn zoom_in() { set(min(@factor * step, closest)) }
pub fn zoom_out() { set(max(@factor / step, min(@whole_street, 1.0))) }
pub fn show_whole_street() { set(@whole_street) }
pub fn show_usual_size() { set(1.0) }
