// Keeps the design in a file, and asks before work that isn't in one is replaced.
import icons { Icon }
import widgets/dialog { AlertDialog }
import ../rules/design_file
import ../rules/sample
import ../rules/street { Street }
import ./editor

// The street that this tab most recently saved to a file or got from New street.
var spare: Street? = none

var is_asking = false

fn save_design() {
  text = design_file.write(editor.street)
  Files.download(Files.from_bytes("street-of-balconies.json", "application/json", text))
  @spare = editor.street
}

fn offer() {
  if not editor.check_is_current() { return }
  if editor.street == sample.street() or editor.street == @spare {
    replace_street()
  } else {
    @is_asking = true
  }
}

// A new street has other houses, and keeps the dials and the light.
fn replace_street() {
  @is_asking = false
  next = Street { ..editor.street, houses: Street.invent(editor.fresh_luck(), 8).houses }
  if editor.change(street => street = copy next) { @spare = next }
}

pub view DesignButtons() {
  <button class="ghost" on.click={save_design()}><Icon name={icons.save}/>"Save design"</button>
  <button data-tip="Replace the houses with new ones" on.click={offer()}>
    <Icon name={icons.dices}/>"New street"
  </button>
}

pub view ReplaceQuestion() {
  if @is_asking {
    <AlertDialog
      class="question light"
      aria-label="Replace this street?"
      on.close={@is_asking = false}
    >
      <h2>"Replace this street?"</h2>
      <p class="muted">
        "If it isn't saved to a file, only Undo can bring it back, until you reload."
      </p>
      <footer>
        <button
          class="primary"
          on.click={
            save_design()
            replace_street()
          }
        >
          "Save design and replace"
        </button>
        <button on.click={replace_street()}>"Replace"</button>
        <button on.click={@is_asking = false}>"Cancel"</button>
      </footer>
    </AlertDialog>
  }
}
