// Windows and balcony doors, with the stonework around them.
import ../rules/facade { Opening }
import ../rules/geometry { Box }
import ../rules/house { Window }
import ./color { glass, white }
import ./figure { Figure }
import ./palette { Palette }
import ./paths { arch, between, levels, rect, repeat, spread, uprights }

// How much of the top of an opening is rounded.
pub fn rise_of(style: Window, width: Int) -> Int {
  if style == :arched { min(width / 2, 50) } else { 0 }
}

pub fn draw(opening: Opening, frame: Box, style: Window, palette: Palette, is_lit: Bool) -> Figure {
  (width, height) = (frame.width(), frame.height())
  rise = rise_of(style, width)
  var art =
    Figure(if opening == :door { "balcony-door" } else { "window" }, frame.left, frame.bottom)
  art.shape(
    arch(-11, 0, width + 22, height + 11, if rise > 0 { rise + 11 } else { 0 }),
    palette.trim,
  )
  add_lintel(edit art, style, width, height, palette)
  pane = arch(0, 0, width, height, rise)
  if is_lit { art.lamp(pane, glass) } else { art.shape(pane, glass) }
  add_glazing(edit art, width, height, rise)
  match opening {
    :window => add_sill(edit art, width, palette)
    :door => add_door_panels(edit art, width, palette)
  }

  art
}

fn add_lintel(edit art: Figure, style: Window, width: Int, top: Int, palette: Palette) {
  middle = width / 2
  match style {
    :plain => {}
    :arched => art.shape("M{middle - 7} {top}h14l4 24h-22z", palette.trim)
    :hooded => {
      art.shape(rect(-15, top - 14, 11, 28) + rect(width + 4, top - 14, 11, 28), palette.trim)
      art.shape("M-17 {top + 14}H{width + 17}l7 14H-24z", palette.trim)
    }
    :pedimented => {
      art.shape("M-22 {top + 11}H{width + 22}v6L{middle} {top + 46}L-22 {top + 17}z", palette.trim)
      art.shadow("M4 {top + 18}H{width - 4}L{middle} {top + 38}z")
    }
  }
}

// A stretched window gets more leaves, so its panes stay about the same size.
fn add_glazing(edit art: Figure, width: Int, height: Int, rise: Int) {
  transom = height - max(rise, 36)
  art.wash("M0 {transom - 58}l{min(width, 60)} 58h-28L0 {transom - 27}z", white, opacity: 0.16)
  art.line(levels(between(0, transom, 52), 0, width), white, 2.0)
  mullions = uprights(between(0, width, min(width / 2, 56)), 0, transom)
  art.line(
    arch(3, 3, width - 6, height - 6, max(rise - 3, 0)) + mullions + "M3 {transom}H{width - 3}",
    white,
    4.5,
  )
}

fn add_sill(edit art: Figure, width: Int, palette: Palette) {
  art.shadow("M-17 -9H{width + 17}l-6 -9H-11z")
  art.shape(rect(-17, -9, width + 34, 9), palette.trim)
}

fn add_door_panels(edit art: Figure, width: Int, palette: Palette) {
  art.shape(rect(0, 0, width, 52), palette.woodwork.lighter(55))
  panels = repeat(spread(0, width, min(width / 2, 56)), x => rect(x - 11, 12, 22, 28))
  art.wash(panels, white, opacity: 0.25)
}
