// Follows what's holding a slider or a handle, to tell when its gesture is over.
//
// The browser's `change` and `blur` can't tell that, since either may come in the middle of a drag,
// and `change` comes at each repeat of a key.
import browser
import ./drafts { Control }
import ./editor

const moving_keys = [
  "ArrowLeft", "ArrowRight", "ArrowUp", "ArrowDown", "PageUp", "PageDown", "Home", "End",
]

pub helper grip(control: Control) {
  var pointers = Set<Int>()
  var is_mouse = false
  live is_dragged = not @pointers.is_empty()

  // A touch goes on after the browser has taken its pointer to scroll the page.
  var is_touched = false
  live is_scrolling = @is_touched and not @is_dragged

  // This is the key's code, since its name may change with Shift before it's let go.
  var held_key: Text? = none

  // A control calls this with its element when that appears.
  pub fn follow(element: HTMLElement) {
    // This captures, to hear a key before a handle's divider has moved for it.
    element.on_keydown(event => key_down(event), capture: true)
    element.on_keyup(event => key_up(event))
    element.on_blur(_ => let_go_of_key())
    element.on_pointerdown(event => pointer_down(event))
    element.on_pointerup(event => pointer_up(event))
    element.on_lostpointercapture(event => pointer_up(event))
    element.on_pointercancel(_ => pointer_cancel())

    // A listener that isn't passive would let a slider take a slanting swipe from the page.
    element.on_touchstart(_ => @is_touched = true, passive: true)
    element.on_touchend(_ => @is_touched = false)
    element.on_touchcancel(_ => @is_touched = false)
  }

  // With nothing holding the control, as when a screen reader sets it, a move is a step by itself.
  // A finger that's scrolling the page may still move a slider's thumb, and that doesn't count.
  pub fn move_to(amount: Int) {
    if @is_scrolling { return }
    drafts.set(control, amount)
    settle_if_free()
  }

  fn settle_if_free() {
    if not @is_dragged and @held_key is none { editor.settle(control) }
  }

  // A key that takes over from another begins a new step.
  fn key_down(event: KeyboardEvent) {
    if not moving_keys.has(event.key) or @held_key == event.code { return }
    let_go_of_key()
    @held_key = event.code
  }

  // A Mac doesn't report a key that's let go while ⌘ is down.
  fn key_up(event: KeyboardEvent) {
    if @held_key == event.code or event.key == "Meta" { let_go_of_key() }
  }

  fn let_go_of_key() {
    @held_key = none
    settle_if_free()
  }

  fn pointer_down(event: browser.PointerEvent) {
    if event.button != 0 { return }
    let_go_of_key()
    @pointers.add(event.pointer_id)
    @is_mouse = event.pointer_type is not "touch" | "pen"
  }

  fn pointer_up(event: browser.PointerEvent) {
    _ = @pointers.swap_remove(event.pointer_id)
    settle_if_free()
  }

  // The browser has taken the touch, to scroll the page or for a call.
  fn pointer_cancel() {
    @pointers.clear()
    drafts.remove(control)
  }

  // A button that's let go in another window isn't reported until the mouse comes back.
  task settle_if_window_is_left {
    run while @is_dragged and @is_mouse

    await Window.wait_for(["blur"])
    editor.settle(control)
  }

  // A control that's been removed, or is now another house's, won't hear that it's let go.
  task settle_when_gone {
    restart on control

    held = control
    on_exit(() => editor.settle(held))
    await until false
  }
}
