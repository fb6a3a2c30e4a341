// The parts that can be swapped on the selected house.
import ../art/balconies
import ../art/cornices
import ../art/doors
import ../art/figure { Figure }
import ../art/palette { Palette }
import ../art/paths { rect }
import ../art/shops
import ../art/windows
import ../rules/geometry { Box }
import ../rules/ground { Frontage }
import ../rules/house { Cornice, Door, Ground, Paint, Railing, Trade, Window }
import ../rules/luck { Luck }
import ./controls { Picker }
import ./selection
import ./thumbnails { Thumbnail }

live palette = Palette.of(selection.house.paint)

// A wall that reaches past every edge of a thumbnail, or up to this height.
fn wall(colors: Palette, top: Int = 1000) -> Figure {
  var art = Figure("wall", 0, 0)
  art.wash(rect(-1000, -1000, 2000, 1000 + top), colors.wall)
  art
}

// Shows a part against the house's wall.
view Part(figure: Figure, box: Box) {
  <Thumbnail figures={[wall(@palette), figure]} box={box}/>
}

pub view PartsTab() {
  house = selection.house

  <div class="pickers">
    <Picker
      legend="Door"
      group="door"
      choices={Door.all}
      chosen={house.door}
      label={it => it.label}
      on.pick={selection.change_house(it => it.door = value)}
    >
      view picture(style) {
        <Part
          figure={doors.draw(style, 0, @palette)}
          box={Box { left: -90, bottom: -10, right: 90, top: 345 }}
        />
      }
    </Picker>
    <Picker
      legend="Cornice"
      group="cornice"
      choices={Cornice.all}
      chosen={house.cornice}
      label={it => it.label}
      on.pick={selection.change_house(it => it.cornice = value)}
    >
      view picture(style) {
        <Thumbnail
          figures={[
            wall(@palette, top: 0),
            cornices.draw(
              style,
              style.box(Box { left: 0, bottom: -900, right: 900, top: 0 }),
              @palette,
              Luck { seed: 0 },
            ),
          ]}
          box={Box { left: 260, bottom: -110, right: 640, top: 230 }}
        />
      }
    </Picker>
  </div>
}

pub view WindowsTab() {
  house = selection.house

  <div class="pickers">
    <Picker
      legend="Windows"
      group="window"
      choices={Window.all}
      chosen={house.window}
      label={it => it.label}
      on.pick={selection.change_house(it => it.window = value)}
    >
      view picture(style) {
        frame = Box { left: 0, bottom: 0, right: 100, top: 150 }
        <Part
          figure={windows.draw(:window, frame, style, @palette, false)}
          box={Box { ..frame, bottom: -25, top: 210 }}
        />
      }
    </Picker>
    <Picker
      legend="Railings"
      group="railing"
      choices={Railing.all}
      chosen={house.railing}
      label={it => it.label}
      on.pick={selection.change_house(it => it.railing = value)}
    >
      view picture(style) {
        box = Box { left: 0, bottom: 0, right: 164, top: 145 }
        <Part
          figure={balconies.draw(box, style, @palette)}
          box={Box { ..box, left: -10, right: 174 }}
        />
      }
    </Picker>
  </div>
}

pub view FinishTab() {
  house = selection.house

  <div class="pickers">
    <Picker
      legend="Ground floor"
      group="ground"
      choices={Ground.all}
      chosen={house.ground}
      label={it => it.label}
      on.pick={selection.change_house(it => it.ground = value)}
    >
      view picture(ground) {
        <Part
          figure={ground_floor(ground, house.trade, @palette)}
          box={Box { left: 0, bottom: 0, right: 340, top: 390 }}
        />
      }
    </Picker>
    if house.ground != :homes {
      <label>
        "First shop"
        <select value={house.trade} on.change={selection.change_house(it => it.trade = value)}>
          for trade in Trade.all { <option value={trade.name}>{trade.label}</option> }
        </select>
      </label>
    }
    <Picker
      legend="Paint"
      group="paint"
      choices={Paint.all}
      chosen={house.paint}
      label={it => it.label}
      on.pick={selection.change_house(it => it.paint = value)}
    >
      view picture(paint) {
        <Thumbnail
          figures={[swatch(Palette.of(paint))]}
          box={Box { left: 0, bottom: 0, right: 60, top: 60 }}
        />
      }
    </Picker>
  </div>
}

fn ground_floor(ground: Ground, trade: Trade, colors: Palette) -> Figure {
  frontage = Frontage { use: :room, left: 0, right: 340 }
  match ground {
    :shops => shops.shopfront(frontage, trade)
    :arcade => shops.stall(frontage, trade, colors)
    :homes => shops.room(frontage, colors)
  }
}

fn swatch(colors: Palette) -> Figure {
  var art = wall(colors)
  art.wash(rect(-100, 0, 300, 16), colors.trim)
  art.wash(rect(-100, 0, 300, 10), colors.woodwork)
  art
}
