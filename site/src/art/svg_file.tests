// The file and the page are written by different code. picture.tests measures the page, and these
// tests see that the file says just what the page does.
import test_tabs { css }
import ../helpers { download_banner, drawn, open_street }
import ../rules/house { House }
import ../rules/luck { Luck }
import ../rules/street { Street }

with test_tabs

// `path` is a CSS selector for its place, from the root down.
data Element { path: Text, attributes: Map<Text, Text>, text: Text }

// Reads the XML that `write` makes, which has no comments, and no escape but an apostrophe's.
fn elements(svg: Str) -> List<Element> {
  var found = List<Element>(), open: List<(Text, Int)> = [("", 0)]
  for piece in svg.split('<') {
    (tag, some(text)) = piece.cut('>') else continue
    if tag.starts_with("/") {
      _ = open.pop()
      continue
    }

    (name, rest) = tag.cut(' ')
    edit parent = open[open.size - 1]
    parent.1 += 1
    path = if open.size == 1 { "{name}" } else { "{parent.0} > {name}:nth-child({parent.1})" }
    found.push(Element { path, attributes: attributes(rest else ""), text: text.trim() })
    if not tag.ends_with("/") { open.push((path, 0)) }
  }

  expect open.size == 1
  found
}

fn attributes(source: Str) -> Map<Text, Text> {
  var found = Map<Text, Text>()
  for pair in source.split('"').list().chunks(2) {
    if pair is [name, value] {
      found[name.trim().replace("=", "")] = value.replace("&#39;", "'")
    }
  }

  found
}

// Any of these would move a figure or hide it, so the page may only have those that the file has.
const placing: List<Text> = ["transform", "x", "y", "style", "opacity", "display"]

// What the page should have in the same place. Only the file has a clip path, which comes just
// before the picture, and it names its layers by id where the page uses a class.
fn twin_of(element: Element) -> Text {
  var selector = ".sheet > {element.path.replace("svg > g:nth-child(3)", "svg > g:nth-child(2)")}"
  for name, value in element.attributes {
    if name == "clip-path" { continue }
    is_layer = name == "id" and element.path.starts_with("svg > g")
    selector += "[{if is_layer { "class" } else { name }}=\"{value}\"]"
  }

  for name in placing {
    if not element.attributes.has(name) { selector += ":not([{name}])" }
  }

  selector
}

// An alley and a party wall, stretched windows, and some of everything that's in the airspace.
fn small_street(light: Light) -> Street {
  houses: List<House> = [
    House { id: 1, luck: Luck { seed: 3 }, width: 780, height: 1140, alley: 300 },
    House { id: 2, luck: Luck { seed: 4 }, width: 700, height: 1140, bay_limit: 2, ground: :homes },
    House { id: 3, luck: Luck { seed: 5 }, width: 400, height: 900, balconies: :galleries },
  ]

  Street { houses, age: 60, neighborliness: 100, light }
}

test "every figure in the file has the place, shape and colors that it has on the page" {
  set_time_limit(300s)
  tab = open_street(small_street(each(Light.morning, Light.night)))
  for figure in ["balcony", "awning", "plants", "washing", "basket", "resident", "lamp", "alley"] {
    expect drawn(tab, figure) > 0
  }

  all = elements(download_banner(tab))
  expect all[0].attributes.get("viewBox") == tab.attribute(css(".sheet > svg"), "viewBox")
  picture = all[1..].filter(element => not element.path.contains("clipPath"))
  expect picture.size == tab.count(css(".sheet > svg *"))
  expect picture.map(twin_of).filter(twin => tab.count(css(twin)) != 1) == []
  signs = picture.map(element => element.text).filter(text => not text.is_empty())
  expect signs == tab.texts(css(".sheet text"))
}

test "the file is clipped to the picture's own edges, and no closer" {
  all = elements(download_banner(open_street(small_street(:noon))))
  expect all[0].attributes.get("viewBox") == "-320 -1900 2820 2070"
  clip = all.first_where(it => it.path.contains("clipPath") and it.attributes.has("x"))
  expect clip?.attributes == attributes(`x="-320" y="-170" width="2820" height="2070"`)
}
