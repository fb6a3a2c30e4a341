// Keeps the design in a file, and asks before work that isn't in one is replaced.
import icons { Icon }
import uploads { FileButton }
import widgets/dialog { AlertDialog }
import ../rules/design_file
import ../rules/sample
import ../rules/street { Street }
import ./editor
import ./saving

type Replacement = invented | opened(Street)

// The street that this tab most recently saved to a file, opened from one or got from New street.
var spare: Street? = none

// What will take the street's place, if the answer to the question is yes.
var offered: Replacement? = none

var is_file_refused = false

fn save_design() {
  text = design_file.write(editor.street)
  Files.download(Files.from_bytes("street-of-balconies.json", "application/json", text))
  @spare = editor.street
}

action open_design(file: File) {
  restart if running

  @is_file_refused = false
  if await Files.read_text(file) is some(text) and design_file.parse(text) is some(design) {
    offer(:opened(design))
  } else {
    @is_file_refused = true
  }
}

fn offer(replacement: Replacement) {
  @is_file_refused = false
  if not saving.check_is_current() { return }
  if editor.street == sample.street() or editor.street == @spare {
    replace_street(replacement)
  } else {
    @offered = replacement
  }
}

fn replace_street(replacement: Replacement) {
  @offered = none
  next = match replacement {
    // A new street has other houses, and keeps the dials, the light and the sizes.
    :invented => Street { ..editor.street, houses: Street.invent(editor.fresh_luck(), 8).houses }
    :opened(design) => design
  }

  if editor.change(street => street = copy next) { @spare = next }
}

pub view DesignButtons() {
  <FileButton
    class="ghost"
    accept=".json,application/json"
    multiple={false}
    on.files={for file in value { open_design(file) }}
  >
    <Icon name={icons.folder_open}/>"Open design"
  </FileButton>
  <button class="ghost" on.click={save_design()}><Icon name={icons.save}/>"Save design"</button>
  <button data-tip="Replace the houses with new ones" on.click={offer(:invented)}>
    <Icon name={icons.dices}/>"New street"
  </button>
}

pub view Refusal() {
  if @is_file_refused {
    <div class="alert danger notice">
      <p role="alert">"That file isn't a street design, so nothing was changed."</p>
      <button class="small ghost" on.click={@is_file_refused = false}>"OK"</button>
    </div>
  }
}

pub view ReplaceQuestion() {
  if @offered is some(replacement) {
    <AlertDialog
      class="question light"
      aria-label="Replace this street?"
      on.close={@offered = none}
    >
      <h2>"Replace this street?"</h2>
      <p class="muted">
        "If it isn't saved to a file, only Undo can bring it back. "
        "Undo keeps your last {editor.most_steps} steps, and a reload or another tab's change empties it."
      </p>
      <footer>
        <button
          class="primary"
          on.click={
            save_design()
            replace_street(replacement)
          }
        >
          "Save design and replace"
        </button>
        <button on.click={replace_street(replacement)}>"Replace"</button>
        <button on.click={@offered = none}>"Cancel"</button>
      </footer>
    </AlertDialog>
  }
}
