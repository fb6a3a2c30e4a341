// The two kinds of control that the dock is made of.
import browser
import ./drafts { Control }
import ./grip { grip }

pub view Slider(
  control: Control,
  label: Str,
  reading: Str,
  amount: Int,
  least: Int,
  most: Int,
  step: Int = 1,
) {
  live hold = grip(control)

  <label class="slider">
    <span>{label}</span>
    <span class="reading">{reading}</span>
    <input
      type="range"
      aria-label={label}
      aria-valuetext={reading}
      min={least}
      max={most}
      step={step}
      value={amount}
      on.input={@hold.move_to(value)}
      on.mount={@hold.follow(element)}
    />
  </label>
}

// Radio buttons that each show a small picture of their choice.
pub view Picker<T: Equal + Owned + Copy>(
  legend: Str,
  group: HtmlName,
  choices: [T],
  chosen: T,
  label: fn(T) -> Text,
  picture: view(T),
  on.pick: T,
) {
  <fieldset class="picker">
    <legend>{legend}</legend>
    <div>
      for at, choice in choices key at {
        <label class="choice">
          <input
            type="radio"
            class="sr-only"
            name={group}
            aria-label="{legend}: {label(choice)}"
            checked={choice == chosen}
            on.change={on.pick(choice)}
          />
          <span class="picture">picture(choice)</span>
          <small>{label(choice)}</small>
        </label>
      }
    </div>
  </fieldset>
}
