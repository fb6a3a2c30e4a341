// Keeps the design in a file.
import icons { Icon }
import ../rules/design_file
import ./editor

fn save_design() {
  text = design_file.write(editor.street)
  Files.download(Files.from_bytes("street-of-balconies.json", "application/json", text))
}

pub view DesignButtons() {
  <button class="ghost" on.click={save_design()}><Icon name={icons.save}/>"Save design"</button>
}
