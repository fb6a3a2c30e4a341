// Has Chromium paint exported files, to see what a print shop would get. bleed.js looks at them.
import exec
import io
import json { Json }
import ../site/src/art/color { Color, stone }
import ../site/src/art/lighting { Sky, tint }
import ../site/src/art/svg_file
import ../site/src/rules/banner { Bleed, Side, Sizes }
import ../site/src/rules/bays { Width }
import ../site/src/rules/floors { Height }
import ../site/src/rules/house { House }
import ../site/src/rules/luck { Luck }
import ../site/src/rules/panels
import ../site/src/rules/paper { Paper }
import ../site/src/rules/sample
import ../site/src/rules/scene { Scene }
import ../site/src/rules/street { Light, Street }

const checks: [u8] = embed "bleed.js"

// What belongs at one level of the street: a color between these two.
data Band { level: Int, from: List<Int>, to: List<Int> }
Band is Json

// `left` is in millimeters from the banner's left edge.
data PanelFile { left: Int, svg: Text }
PanelFile is Json

data Print {
  name: Text,
  bleed: Int,
  scale: Int,  // Pixels to a millimeter.
  plain: Text,
  bled: Text,
  panels: List<PanelFile>,
  bands: Map<Text, Band>,
}

Print is Json

fn band(level: Int, from: Color, to: Color) -> Band {
  Band { level, from: [from.red, from.green, from.blue], to: [to.red, to.green, to.blue] }
}

fn bands(street: Street) -> Map<Text, Band> {
  (light, sky, cobbles) = (street.light, Sky.of(street.light), Color(0x8f8a8c))
  var all = Map<Text, Band>()
  all["sky"] = band(street.frame().top, sky.top, sky.top)
  all["town"] = band(50, sky.distance, sky.distance.toward(sky.horizon, 45))
  all["sidewalk"] = band(-28, tint(stone.lighter(40), light), tint(stone.darker(35), light))
  all["road"] = band(-120, tint(cobbles, light), tint(cobbles.lighter(16), light))
  all
}

fn print(name: Str, design: Street, light: Light, height: Side, bleed: Bleed) -> Print {
  street = Street { ..design, light, sizes: Sizes { height, bleed } }
  (scene, paper) = (Scene(street), Paper(street))
  parts = panels.divide(paper.width, 100, [], bleed) else panic("too many panels")
  Print {
    name: "{name}, {light.label}, {height} cm high, bleed {bleed}",
    bleed,
    scale: if height < 60 { 8 } else { 1 },
    plain: svg_file.write(scene, Paper(Street { ..street, sizes: Sizes { height } })),
    bled: svg_file.write(scene, paper),
    panels: parts.map(it => PanelFile {
      left: it.left,
      svg: svg_file.write_panel(scene, paper, it),
    }),
    bands: bands(street),
  }
}

fn one_house(width: Width, height: Height) -> Street {
  Street { houses: [House { id: 1, luck: Luck { seed: 1 }, width, height }] }
}

fn prints() -> List<Print> {
  opening = sample.street()
  Light.all.map(light => print("the opening street", opening, light, 5, 50)) + [
    print("the opening street", opening, :morning, 60, 30),

    // Rounding the width leaves a sliver above and below the first, and beside the second.
    print("a tower", one_house(400, 2400), :noon, 5, 1),
    print("a wider tower", one_house(414, 2400), :sunset, 5, 50),

    // The next tile's eaves, cobbles and moon would reach onto the first. The second has the moon.
    print("a street that ends just short of a tile", one_house(1479, 900), :night, 20, 50),
    print("a street that ends at a tile", one_house(1480, 900), :night, 20, 3),
  ]
}

fn main() -> u8 {
  cases = prints()
  shown = io.with_temp_folder(folder => {
    io.save("{folder}/prints.js", "const prints = {json.encode(cases)}")
    io.save("{folder}/bleed.js", checks)
    io.save(
      "{folder}/page.html",
      `<meta charset="utf-8"><body><script src="prints.js"></script><script src="bleed.js"></script>`,
    )
    exec.output(
      "chromium --headless --no-sandbox --user-data-dir=profile --virtual-time-budget=600000 --dump-dom page.html",
      exec.Start { folder },
      timeout: 5m,
    )
  })

  Console.print(shown)
  if shown.contains("<body>{cases.size} prints, 0 faults") { 0 } else { 1 }
}
