// The page: a bar along the top, the street, and a dock of controls below it.
import icons { Icon }
import widgets/tooltips { Tooltips }
import ./ui/designs { DesignButtons, Refusal, ReplaceQuestion }
import ./ui/dock { Dock }
import ./ui/editor
import ./ui/export { ExportDialog }
import ./ui/stage { Stage }
import ./ui/undo_keys { run }
import ./ui/unread { UnreadNotice }
import ./ui/words

var is_exporting = false

view Page() {
  <main
    class="studio light"
    on.keydown={if undo_keys.action_for(event) is some(action) { run(action) }}
  >
    <Header/>
    <UnreadNotice/>
    <Refusal/>
    <Stage/>
    <Dock/>
    if @is_exporting { <ExportDialog on.close={@is_exporting = false}/> }
    <ReplaceQuestion/>
    <Tooltips/>
  </main>
}

view Header() {
  <header>
    <h1>"The Street of Balconies"</h1>
    <p class="summary">{words.summary(editor.scene)}</p>
    <div class="actions">
      <button
        class="icon ghost"
        aria-label="Undo"
        data-tip="Undo"
        disabled={not editor.can_undo}
        on.click={run(:undo)}
      >
        <Icon name={icons.undo_2}/>
      </button>
      <button
        class="icon ghost"
        aria-label="Redo"
        data-tip="Redo"
        disabled={not editor.can_redo}
        on.click={run(:redo)}
      >
        <Icon name={icons.redo_2}/>
      </button>
      <div class="actions whole-design">
        <DesignButtons/>
        <button class="primary" on.click={@is_exporting = true}>
          <Icon name={icons.download}/>"Export"
        </button>
      </div>
    </div>
  </header>
}
