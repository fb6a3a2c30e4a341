// The rules that split the selected house into bays and floors.
import ../rules/bays { Bays, Rhythm, least_width, most_bays, most_width }
import ../rules/floors { Stacking, least_height, most_height }
import ../rules/house { Balconies, House, widest_alley }
import ./controls { Picker, Slider }
import ./editor
import ./selection
import ./thumbnails { Diagram, model_house }
import ./words { meters }

pub view BaysTab() {
  house = selection.house

  <div class="sliders">
    <Slider
      control={:width(house.id)}
      label="Width"
      reading={meters(house.width)}
      amount={house.width}
      least={least_width}
      most={most_width}
      step={10}
    />
    <Slider
      control={:most_bays(house.id)}
      label="Most bays"
      reading="{house.bay_limit}"
      amount={house.bay_limit}
      least={1}
      most={most_bays}
    />
    if selection.position + 1 < editor.street.houses.size {
      <Slider
        control={:alley(house.id)}
        label="Alley on the right"
        reading={if house.alley == 0 { "None" } else { meters(house.alley) }}
        amount={house.alley}
        least={0}
        most={widest_alley}
        step={10}
      />
    }
  </div>
  <div class="pickers">
    <Picker
      legend="Rhythm"
      group="rhythm"
      choices={Rhythm.all}
      chosen={house.rhythm}
      label={it => it.label}
      on.pick={selection.change_house(it => it.rhythm = value)}
    >
      view picture(rhythm) {
        <Diagram
          house={House { ..model_house(house.paint), rhythm, height: 1140 }}
          shows_ground={false}
        />
      }
    </Picker>
    <Ruler
      split={selection.plot.facade.bays}
      advice={words.next_bay(house, selection.plot.facade.bays)}
    />
  </div>
}

// The margins and the bays to scale, each with its width in centimeters.
view Ruler(split: Bays, advice: Str) {
  <figure class="ruler">
    <ol aria-label="Margins and bays, in centimeters">
      <li class="margin" style.flex-grow="{split.left_margin}">"{split.left_margin}"</li>
      for at, bay in split.all key at { <li style.flex-grow="{bay.width}">"{bay.width}"</li> }
      <li class="margin" style.flex-grow="{split.right_margin}">"{split.right_margin}"</li>
    </ol>
    <figcaption>
      "{split.all.size.with_noun("bay", "bays")} and 2 margins make {split.width} cm. {advice}"
    </figcaption>
  </figure>
}

pub view FloorsTab() {
  house = selection.house

  <div class="sliders">
    <Slider
      control={:height(house.id)}
      label="Height"
      reading={meters(house.height)}
      amount={house.height}
      least={least_height}
      most={most_height}
      step={10}
    />
    <p class="muted" id="floor-count">{words.floors(selection.plot.facade)}</p>
  </div>
  <div class="pickers">
    <Picker
      legend="Floors"
      group="stacking"
      choices={Stacking.all}
      chosen={house.stacking}
      label={it => it.label}
      on.pick={selection.change_house(it => it.stacking = value)}
    >
      view picture(stacking) {
        <Diagram
          house={House { ..model_house(house.paint), stacking, height: 1900 }}
          shows_ground={false}
        />
      }
    </Picker>
    <Picker
      legend="Balconies"
      group="balconies"
      choices={Balconies.all}
      chosen={house.balconies}
      label={it => it.label}
      on.pick={selection.change_house(it => it.balconies = value)}
    >
      view picture(balconies) {
        <Diagram house={House { ..model_house(house.paint), balconies }} shows_ground={false}/>
      }
    </Picker>
  </div>
}
