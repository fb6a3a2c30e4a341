// The two kinds of control that the dock is made of.
import browser
import ./drafts { Control }
import ./grip { grip }

pub view Slider(
  control: Control,
  label: Str,
  reading: Str,
  amount: Int,
  least: Int,
  most: Int,
  step: Int = 1,
) {
  live hold = grip(control)
  var is_touched = false

  // A finger that the browser has taken for scrolling may still move the thumb.
  live is_scrolling = @is_touched and not @hold.is_dragged

  <label class="slider">
    <span>{label}</span>
    <span class="reading">{reading}</span>
    <input
      type="range"
      aria-label={label}
      aria-valuetext={reading}
      min={least}
      max={most}
      step={step}
      value={amount}
      on.input={if not @is_scrolling { @hold.move_to(value) }}
      // A listener that isn't passive would let the slider take a slanting swipe from the page.
      on.mount={element.on_touchstart(_ => @is_touched = true, passive: true)}
      on.touchend={@is_touched = false}
      on.touchcancel={@is_touched = false}
      on.keydown={@hold.key_down(event.key, event.code)}
      on.keyup={@hold.key_up(event)}
      on.blur={@hold.let_go_of_key()}
      on.pointerdown={@hold.pointer_down(event)}
      on.pointerup={@hold.pointer_up(event)}
      on.pointercancel={@hold.pointer_cancel()}
      on.lostpointercapture={@hold.pointer_up(event)}
    />
  </label>
}

// Radio buttons that each show a small picture of their choice.
pub view Picker<T: Equal + Owned + Copy>(
  legend: Str,
  group: HtmlName,
  choices: [T],
  chosen: T,
  label: fn(T) -> Text,
  picture: view(T),
  on.pick: T,
) {
  <fieldset class="picker">
    <legend>{legend}</legend>
    <div>
      for at, choice in choices key at {
        <label class="choice">
          <input
            type="radio"
            class="sr-only"
            name={group}
            aria-label="{legend}: {label(choice)}"
            checked={choice == chosen}
            on.change={on.pick(choice)}
          />
          <span class="picture">picture(choice)</span>
          <small>{label(choice)}</small>
        </label>
      }
    </div>
  </fieldset>
}
