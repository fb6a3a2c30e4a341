// Follows what's holding a slider or a handle, to tell when its gesture is over.
//
// The browser's `change` and `blur` can't tell that, since either may come in the middle of a drag,
// and `change` comes at each repeat of a key.
import ./drafts { Control }
import ./editor

const moving_keys = [
  "ArrowLeft", "ArrowRight", "ArrowUp", "ArrowDown", "PageUp", "PageDown", "Home", "End",
]

pub helper grip(control: Control) {
  var pointers = Set<Int>()
  var is_mouse = false
  pub live is_dragged = not @pointers.is_empty()

  // This is the key's code, since its name may change with Shift before it's let go.
  var held_key: Text? = none

  fn settle_if_free() {
    if not @is_dragged and @held_key is none { editor.settle(control) }
  }

  // With nothing holding the control, as when a screen reader sets it, a move is a step by itself.
  pub fn move_to(amount: Int) {
    drafts.set(control, amount)
    settle_if_free()
  }

  // This has to come before the key's move. A key that takes over from another begins a new step.
  pub fn key_down(key: Str, code: Str) {
    if not moving_keys.has(key) or @held_key == code { return }
    let_go_of_key()
    @held_key = code
  }

  // A Mac doesn't report a key that's let go while ⌘ is down.
  pub fn key_up(event: KeyEvent) {
    if @held_key == event.code or event.key == "Meta" { let_go_of_key() }
  }

  pub fn let_go_of_key() {
    @held_key = none
    settle_if_free()
  }

  pub fn pointer_down(event: PointerEvent) {
    if event.button != 0 { return }
    let_go_of_key()
    @pointers.add(event.id)
    @is_mouse = not event.touch and not event.pen
  }

  pub fn pointer_up(event: PointerEvent) {
    _ = @pointers.swap_remove(event.id)
    settle_if_free()
  }

  // The browser has taken the touch, to scroll the page or for a call.
  pub fn pointer_cancel() {
    @pointers.clear()
    drafts.remove(control)
  }

  // A button that's let go in another window isn't reported until the mouse comes back.
  task settle_if_window_is_left {
    run while @is_dragged and @is_mouse

    await Window.wait_for(["blur"])
    editor.settle(control)
  }

  // A control that's been removed, or is now another house's, won't hear that it's let go.
  task settle_when_gone {
    restart on control

    held = control
    on_exit(() => editor.settle(held))
    await until false
  }
}
