// The four sizes in Export. An entry is tried out as it's typed, and only goes into the design
// once it's finished, so that the 60 on the way to 600 isn't a step to undo.
import ../rules/banner {
  Bleed, PanelWidth, Side, Sizes, least_panel, least_side, most_bleed, most_side,
}
import ../rules/street { Street }
import ./editor
import ./undo_keys { Action }

pub table Field | label: Str {
  height        | "Height in cm"
  wall          | "Your wall's width in cm"
  widest_panel  | "Widest panel in cm"
  bleed         | "Bleed in mm"
}

// The entries that are unfinished or invalid. The other fields show the design's sizes.
var typed = Map<Field, Text>()

var focused: Field? = none

// The street as it will be once the entries are finished.
pub live street = Street { ..editor.street, sizes: tried_sizes() }

fn Field.text_in(self, sizes: Sizes) -> Text {
  match self {
    :height => "{sizes.height}"
    :wall => sizes.wall.map(it => "{it}") else ""
    :widest_panel => sizes.widest_panel.map(it => "{it}") else ""
    :bleed => sizes.bleed.map(it => "{it}") else ""
  }
}

// Gives none if the entry is invalid.
fn Field.entered_in(self, sizes: Sizes, text: Str) -> Sizes? {
  number = text.trim().to_int()
  match self {
    :height => Sizes { ..sizes, height: try Side.of(try number) }
    :wall if text.is_blank() => Sizes { ..sizes, wall: none }
    :wall => Sizes { ..sizes, wall: try Side.of(try number) }
    :widest_panel if text.is_blank() => Sizes { ..sizes, widest_panel: none }
    :widest_panel => Sizes { ..sizes, widest_panel: try PanelWidth.of(try number) }
    :bleed if text.is_blank() => Sizes { ..sizes, bleed: none }
    :bleed => Sizes { ..sizes, bleed: try Bleed.of(try number) }
  }
}

fn tried_sizes() -> Sizes {
  var sizes = editor.street.sizes
  for field, text in @typed { sizes = field.entered_in(sizes, text) else sizes }
  sizes
}

pub fn is_valid(field: Field) -> Bool {
  text = @typed.get(field) else return true
  field.entered_in(editor.street.sizes, text) is not none
}

// An invalid entry stays in its field, to be mended. Returns false if another tab's work took the
// design's place.
pub fn finish() -> ignorable Bool {
  sizes = tried_sizes()
  @typed.retain((field, text) => field.entered_in(sizes, text) is none)
  editor.set_sizes(sizes)
}

// A field that's removed doesn't say that its entry is finished.
pub fn leave() {
  finish()
  @typed.clear()
  @focused = none
}

// In a field whose entry is unfinished or invalid, Undo only drops that entry. Otherwise the
// entries stay, but for any that would hide a size that the step has changed.
pub fn undo_or_redo(action: Action) {
  if action == :undo and @focused is some(field) and @typed.has(field) {
    _ = @typed.swap_remove(field)
    return
  }

  before = copy editor.street.sizes
  undo_keys.run(action)
  after = editor.street.sizes
  @typed.retain((field, _) => field.text_in(before) == field.text_in(after))
}

pub view SizeFields() {
  <div class="sizes">
    for field in Field.all {
      <label>
        {field.label}
        <input
          inputmode="numeric"
          placeholder={if field == :height { "" } else { "Optional" }}
          aria-invalid={not is_valid(field)}
          value={@typed.get(field) else field.text_in(editor.street.sizes)}
          on.input={@typed[field] = value}
          on.keydown.enter={finish()}
          on.focus={@focused = field}
          on.blur={
            @focused = none
            finish()
          }
        />
      </label>
    }
  </div>
  <div class="danger" role="alert">
    if not is_valid(:height) or not is_valid(:wall) {
      <p>"Each size has to be a whole number from {least_side} to {most_side}."</p>
    }
    if not is_valid(:widest_panel) {
      <p>"The widest panel has to be a whole number from {least_panel} to {most_side}."</p>
    }
    if not is_valid(:bleed) {
      <p>"The bleed has to be a whole number from 0 to {most_bleed}."</p>
    }
  </div>
}
