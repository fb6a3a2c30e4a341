// Follows what's holding a slider or a handle, to tell when its gesture is over.
//
// The browser's `change` and `blur` can't tell that, since either may come in the middle of a drag.
import ./editor { Control }

pub helper grip(control: Control) {
  var pointers = Set<Int>()
  var is_mouse = false
  pub live is_dragged = not @pointers.is_empty()

  // With nothing holding the control, as when a screen reader sets it, a move is a step by itself.
  pub fn move_to(amount: Int) {
    editor.preview(control, amount)
    if not @is_dragged { editor.settle(control) }
  }

  pub fn pointer_down(event: PointerEvent) {
    if event.button != 0 { return }
    @pointers.add(event.id)
    @is_mouse = not event.touch and not event.pen
  }

  pub fn pointer_up(event: PointerEvent) {
    if not @pointers.has(event.id) { return }
    _ = @pointers.swap_remove(event.id)
    if not @is_dragged { editor.settle(control) }
  }

  // The browser has taken the touch, to scroll the page or for a call.
  pub fn pointer_cancel() {
    @pointers.clear()
    editor.discard(control)
  }

  // A button that's let go in another window isn't reported until the mouse comes back.
  task settle_if_window_is_left {
    run while @is_dragged and @is_mouse

    await Window.wait_for(["blur"])
    editor.settle(control)
  }

  // A control that's been removed, or is now another house's, won't hear that it's let go.
  task settle_when_gone {
    restart on control

    held = control
    on_exit(() => editor.settle(held))
    await until false
  }
}
