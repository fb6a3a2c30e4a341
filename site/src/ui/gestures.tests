// What has to hold of every slider and handle: a gesture is one step to undo, and once it's over,
// the street that's shown is the one that's saved.
import test_tabs { BrowserTab, css, open_tab }
import ../helpers {
  drawn, in_browser, measure, open_house, open_on_phone, open_street, plain_house, street_length,
  widths,
}
import ../rules/house { House }
import ../rules/sample
import ../rules/street { Street }

with test_tabs

table Knob       | label: Str              | is_slider: Bool {
  length         | "Street length"         | true
  age            | "Age"                   | true
  neighborliness | "Neighborliness"        | true
  width          | "Width"                 | true
  most_bays      | "Most bays"             | true
  alley          | "Alley on the right"    | true
  height         | "Height"                | true
  wall           | "Right wall of house 1" | false
  roof           | "Roof of house 1"       | false
}

fn Knob.saved_in(self, street: Street) -> Int {
  house = street.houses[0]
  match self {
    :length => street.length()
    :age => street.age
    :neighborliness => street.neighborliness
    :width | :wall => house.width
    :most_bays => house.bay_limit
    :alley => house.alley
    :height | :roof => house.height
  }
}

fn Knob.shown_in(self, tab: BrowserTab) -> Int? {
  match self {
    :age | :neighborliness | :most_bays => tab.value(@label).to_int()
    :wall | :roof => (try tab.attribute(@label, "aria-valuenow")).to_int()

    // These sliders' thumbs only stop at every 10 cm, and their readings are exact.
    :length | :width | :alley | :height => {
      reading = try tab.attribute(@label, "aria-valuetext")
      reading.replace("None", "0").replace(" m", "").replace(".", "").to_int()
    }
  }
}

// A point of the window, on a slider's track or beside a handle. A later notch is further along.
fn Knob.point(self, tab: BrowserTab, notch: Int) -> (F64, F64) {
  box = tab.bounding_box(@label)
  (x, y, far) = (box.x + box.width / 2.0, box.y + box.height / 2.0, F64(notch))
  match self {
    :wall => (x + 10.0 * far, y)
    :roof => (x, y - 10.0 * far)
    else => (box.x + box.width * (0.3 + 0.1 * far), y)
  }
}

// A slider is pressed on its track, at the first of these notches, and a handle where it is.
fn Knob.path(self, tab: BrowserTab, first: Int) -> List<(F64, F64)> {
  [0, 1, 2].map(it => @point(tab, if @is_slider { first + it } else { it }))
}

const page = css("body")

fn drag(tab: BrowserTab, knob: Knob, from: Int = 0) {
  for at, (x, y) in knob.path(tab, from) {
    tab.point_at(page, x, y)
    if at == 0 { tab.pointer_down() }
  }

  tab.pointer_up()
}

fn two_houses() -> Street {
  Street {
    houses: [House { ..plain_house(2, 700), bay_limit: 2 }, plain_house(3, 400)],
    neighborliness: 0,
  }
}

// Opens the tab that has this knob, and gives all of the knobs that are then on the page.
fn bring_up(tab: BrowserTab, knob: Knob) -> List<Knob> {
  if knob == :height { tab.click("Floors") }
  knobs = Knob.all.filter(it => tab.count(css("[aria-label='{it.label}']")) == 1)
  expect knobs.count(it => it.is_slider) == tab.count(css("input[type=range]"))
  knobs
}

// Gives the street, which has to be both shown and saved.
fn at_rest(tab: BrowserTab, knobs: [Knob]) -> Street {
  street = in_browser(tab)
  for knob in knobs {
    expect (knob, knob.shown_in(tab)) == (knob, some(knob.saved_in(street)))
  }

  street
}

// Undo has to give just these streets, from the last to the first.
fn undo_through(tab: BrowserTab, earlier: [Street]) {
  for street in earlier.reversed() {
    expect in_browser(tab) != street
    tab.press("ctrl+z")
    expect in_browser(tab) == street
  }

  expect tab.is_disabled("Undo")
}

// With the mouse.

test "dragging a wall adds a bay, and is one step to undo" {
  tab = open_house(770)
  expect tab.has_text(css(".summary"), "1 house · 4 households · 3 balconies")
  wall = tab.bounding_box("Right wall of house 1")
  tab.point_at("Right wall of house 1", 10.0, 100.0)
  tab.pointer_down()
  for distance in [20.0, 46.0] {
    tab.point_at(css("body"), wall.x + 10.0 + distance, wall.y + 100.0)
  }

  tab.pointer_up()
  expect measure(tab) == "10.00 m" and drawn(tab, "window") == 4 and drawn(tab, "balcony") == 4
  tab.click("Undo")
  expect measure(tab) == "7.70 m" and drawn(tab, "window") == 3 and tab.is_disabled("Undo")
  tab.press("ctrl+shift+z")
  expect measure(tab) == "10.00 m" and tab.is_disabled("Redo")
}

test "Escape calls off a drag, and leaves nothing to undo" {
  tab = open_house(770)
  tab.point_at("Right wall of house 1", 10.0, 100.0)
  tab.pointer_down()
  tab.point_at("Right wall of house 1", 50.0, 100.0)
  expect measure(tab) == "9.70 m"
  tab.press("escape")
  tab.pointer_up()
  expect measure(tab) == "7.70 m" and tab.is_disabled("Undo")
}

test "a drag from a slider's track is one step, after another slider was used" {
  set_time_limit(120s)
  tab = open_tab("/")
  for (slider, from, to) in [("Age", 60.0, 200.0), ("Street length", 170.0, 220.0)] {
    tab.point_at(slider, from, 8.0)
    tab.pointer_down()
    tab.point_at(slider, to, 8.0)
    tab.pointer_up()
  }

  (age, length) = (in_browser(tab).age, in_browser(tab).length())
  expect age > 70 and length > 20000
  tab.click("Undo")
  expect street_length(tab) == "90.50 m" and in_browser(tab) == Street { ..sample.street(), age }
  tab.click("Undo")
  expect in_browser(tab) == sample.street() and tab.is_disabled("Undo")
}

test "a slider's many moves are one step, which can be undone even while it's held" {
  tab = open_house(770)
  tab.point_at("Width", 100.0, 8.0)
  tab.pointer_down()
  for x in [150.0, 900.0] { tab.point_at("Width", x, 8.0) }
  expect measure(tab) == "30.00 m"
  tab.press("ctrl+z")
  tab.pointer_up()
  expect measure(tab) == "7.70 m" and tab.is_disabled("Undo")
  tab.click("Redo")
  expect measure(tab) == "30.00 m"
}

test "any drag is one step, whichever was dragged before it" {
  set_time_limit(300s)
  (tab, second) = (open_street(two_houses()), each(Knob.all))
  for first in bring_up(tab, second) {
    drag(tab, first)
    between = at_rest(tab, [first])
    drag(tab, second, from: 3)
    _ = at_rest(tab, [first, second])
    undo_through(tab, [two_houses(), between])
  }
}

test "a drag is one step, whatever is done in the middle of it" {
  set_time_limit(300s)
  (tab, knob) = (open_street(two_houses()), each(Knob.all))
  knobs = bring_up(tab, knob)
  for is_light_changed in [false, true] {
    for at, (x, y) in knob.path(tab, 0) {
      tab.point_at(page, x, y)
      if at == 0 { tab.pointer_down() }
      if at == 1 and is_light_changed { tab.press_in("Light: Night", "space") }
      if at == 1 { tab.press("tab") }
    }

    tab.pointer_up()
    _ = at_rest(tab, knobs)
    var earlier: List<Street> = [two_houses()]
    if is_light_changed { earlier.push(Street { ..two_houses(), light: :night }) }
    undo_through(tab, earlier)
  }
}

test "a drag that ends far from its knob is saved, and so are the keys after it" {
  set_time_limit(120s)
  (tab, knob) = (open_street(two_houses()), each(Knob.age, :wall, :roof))
  (x, y) = knob.point(tab, 0)
  tab.point_at(page, x, y)
  tab.pointer_down()
  tab.point_at(page, 1200.0, 20.0)
  is_called_off = not knob.is_slider and each(false, true)
  if is_called_off { tab.press("escape") }
  tab.pointer_up()
  between = at_rest(tab, [knob])
  tab.press_in(knob.label, knob.keys().1)
  _ = at_rest(tab, [knob])
  undo_through(tab, if is_called_off { [two_houses()] } else { [two_houses(), between] })
}

// With fingers.

fn scrolled(tab: BrowserTab) -> F64 { -tab.bounding_box(page).y }

// Puts a finger on a knob, and moves it by this much.
fn touch(tab: BrowserTab, knob: Knob, across: F64, down: F64, finger: Int = 1) {
  box = tab.bounding_box(knob.label)
  (x, y) = (box.width / 2.0, box.height / 2.0)
  tab.finger_down(knob.label, x.round(), y.round(), finger: finger)
  tab.finger_move(knob.label, x.round() + across, y.round() + down, finger: finger)
}

test "a swipe from a slider scrolls the page and changes nothing, and a tap there is one step" {
  set_time_limit(120s)
  tab = open_on_phone(sample.street())
  tab.scroll_by("Age", 0.0, 2000.0)
  top = tab.bounding_box(css("h1")).y
  tab.finger_down("Street length", 320.0, 8.0)
  tab.finger_move("Street length", 320.0, 158.0)
  tab.finger_up()
  expect tab.bounding_box(css("h1")).y > top + 100.0
  expect street_length(tab) == "90.50 m" and tab.value("Street length") == "9050"
  expect tab.is_disabled("Undo")
  tab.reload()
  expect street_length(tab) == "90.50 m"
  for is_undone in [true, false] {
    tab.finger_down("Street length", 320.0, 8.0)
    tab.finger_up()
    expect in_browser(tab).length() > 22000
    if is_undone {
      tab.click("Undo")
      expect street_length(tab) == "90.50 m" and tab.is_disabled("Undo")
    }
  }

  tapped = street_length(tab)
  tab.reload()
  expect street_length(tab) == tapped
}

// At 45 degrees, Chromium scrolls the page and goes on moving the slider too.
test "no swipe that scrolls the page changes the street, whatever its slant" {
  set_time_limit(300s)
  (tab, slider) = (open_on_phone(two_houses()), each(Knob.all.filter(it => it.is_slider)))
  knobs = bring_up(tab, slider)
  tab.scroll_by(slider.label, 0.0, 2000.0)
  for (across, down) in [(0.0, 96.0), (48.0, -96.0), (96.0, 96.0), (-96.0, -96.0)] {
    before = scrolled(tab)
    touch(tab, slider, across, down)
    expect scrolled(tab) != before and at_rest(tab, [slider]) == two_houses()
    tab.finger_up()
    expect at_rest(tab, knobs) == two_houses() and tab.is_disabled("Undo")
  }

  // Nor does a second finger that lands on the slider while the page is moving.
  tab.finger_down(css(".street-controls legend"), 5.0, 5.0)
  tab.finger_move(css(".street-controls legend"), 5.0, 53.0)
  touch(tab, slider, 32.0, 0.0, finger: 2)
  for finger in [2, 1] { tab.finger_up(finger: finger) }
  expect at_rest(tab, knobs) == two_houses() and tab.is_disabled("Undo")

  // A screen reader can still set it, with no touch or key.
  tab.type(slider.label, tab.attribute(slider.label, "max") else "")
  _ = at_rest(tab, knobs)
  undo_through(tab, [two_houses()])
}

fn slide_width(tab: BrowserTab) {
  tab.finger_down("Width", 135.0, 8.0)
  tab.finger_move("Width", 285.0, 8.0)
  expect (tab.value("Width").to_int() else 0) > 2400
}

test "a slide goes back if its touch is cancelled, and is one step if the finger lifts" {
  set_time_limit(120s)
  tab = open_on_phone(sample.street())
  tab.scroll_by("Age", 0.0, 2000.0)
  slide_width(tab)
  tab.cancel_touch()
  expect measure(tab) == "13.60 m" and tab.value("Width") == "1360" and tab.is_disabled("Undo")
  if each(true, false) { tab.reload() }
  expect measure(tab) == "13.60 m"
  slide_width(tab)
  tab.finger_up()
  slid = measure(tab)
  tab.click("Undo")
  expect measure(tab) == "13.60 m" and tab.is_disabled("Undo")
  tab.click("Redo")
  tab.reload()
  expect measure(tab) == slid and slid != "13.60 m"
}

test "any touch is one step if the finger lifts, and none if it's interrupted" {
  set_time_limit(300s)
  (tab, knob) = (open_on_phone(two_houses()), each(Knob.all))
  knobs = bring_up(tab, knob)
  for is_interrupted in [true, false, true] {
    if knob == :roof { touch(tab, knob, 0.0, -30.0) } else { touch(tab, knob, 60.0, 0.0) }
    expect knob.shown_in(tab) != knob.saved_in(two_houses())
    if is_interrupted { tab.cancel_touch() } else { tab.finger_up() }
    _ = at_rest(tab, knobs)
    undo_through(tab, if is_interrupted { [] } else { [two_houses()] })
    expect in_browser(tab) == two_houses()
  }
}

test "a wall that's being dragged stays its own house's, when a second finger picks another" {
  tab = open_street(Street { houses: [plain_house(5, 770), plain_house(6, 2000)] })
  tab.finger_down("Right wall of house 1", 10.0, 100.0)
  tab.finger_down("Right wall of house 2", 10.0, 100.0, finger: 2)
  tab.finger_move("Right wall of house 1", 30.0, 100.0)
  tab.finger_up()
  tab.finger_up(finger: 2)
  expect widths(tab) == "870 2000"
}

test "a drag and whatever is done during it both take effect, each on its own house" {
  set_time_limit(120s)
  tab = open_street(Street { houses: [plain_house(5, 770), plain_house(6, 2000)] })
  wall = tab.bounding_box("Right wall of house 1")
  tab.finger_down("Right wall of house 1", 10.0, 100.0)
  tab.finger_move(css("body"), wall.x + 20.0, wall.y + 100.0)
  (meanwhile, expected) = each(
    ("Go to house 2", "870 2000"),
    ("Duplicate", "870 820 2000"),
    ("Remove", "2000"),
    ("Right wall of house 2", "870 2100"),
  )
  is_second_drag = meanwhile == "Right wall of house 2"
  if is_second_drag {
    tab.finger_down(meanwhile, 10.0, 100.0, finger: 2)
    tab.finger_move(meanwhile, 30.0, 100.0, finger: 2)
  } else {
    tab.press_in(meanwhile, "enter")
  }

  tab.finger_move(css("body"), wall.x + 30.0, wall.y + 100.0)
  tab.finger_up()
  if is_second_drag { tab.finger_up(finger: 2) }
  expect widths(tab) == expected
}

test "of two fingers, one that's interrupted leaves no trace in the other's step" {
  set_time_limit(300s)
  tab = open_street(two_houses())
  (first, second) = each((Knob.age, Knob.width), (:age, :wall), (:wall, :age), (:length, :wall))
  for is_first_lifted in [false, true] {
    touch(tab, first, 40.0, 0.0)
    alone = first.shown_in(tab)
    touch(tab, second, 40.0, 0.0, finger: 2)
    if is_first_lifted { tab.finger_up() }
    tab.cancel_touch()
    _ = at_rest(tab, [first, second])
    if is_first_lifted {
      expect first.shown_in(tab) == alone
      if first != :length { expect second.shown_in(tab) == second.saved_in(two_houses()) }
    }

    undo_through(tab, if is_first_lifted { [two_houses()] } else { [] })
  }
}

test "a slide is kept if its slider goes, or becomes another house's, before the finger lifts" {
  set_time_limit(120s)
  tab = open_street(two_houses())
  touch(tab, :width, 40.0, 0.0)
  width = Knob.width.shown_in(tab)
  tab.press_in(each("Floors", "Go to house 2"), "enter")
  tab.finger_up()
  expect at_rest(tab, [Knob.wall]).houses.map(it => some(Int(it.width))) == [width, some(400)]
  undo_through(tab, [two_houses()])
}

// With the keys.

// The keys that make a knob's amount greater and less.
fn Knob.keys(self) -> (Text, Text) {
  if self == :roof { ("up", "down") } else { ("right", "left") }
}

// Presses a key in a control, which repeats until it has moved this many times, and stays down.
fn hold_key(tab: BrowserTab, control: Str, key: Str, moves: Int) {
  tab.focus(control)
  tab.key_down(key)
  for _ in 1..moves { tab.key_repeat(key) }
}

test "the keys move a wall and a roof, as far as their limits" {
  tab = open_house(770)
  tab.press_in("Right wall of house 1", "right")
  expect measure(tab) == "8.50 m"
  for _ in 0..7 { tab.press("left") }
  expect measure(tab) == "4.00 m" and drawn(tab, "window") + drawn(tab, "balcony") == 2
  for _ in 0..4 { tab.press_in("Roof of house 1", "up") }
  expect drawn(tab, "window") + drawn(tab, "balcony") == 3
}

test "a held key is one step, so Undo still reaches a street that was replaced" {
  set_time_limit(300s)
  tab = open_tab("/")
  tab.click("Add a house")
  nine_houses = in_browser(tab)
  tab.click("New street")
  question = tab.texts(css(".question p"))
  tab.click("Replace")
  arrived = in_browser(tab)
  hold_key(tab, "Street length", "right", 210)
  tab.key_up("right")
  expect in_browser(tab).length() == arrived.length() + 2100
  tab.click("Undo")
  expect in_browser(tab) == arrived
  tab.click("Undo")
  expect in_browser(tab) == nine_houses
  expect question == [
    "If it isn't saved to a file, only Undo can bring it back. Undo keeps your last 200 steps, and a reload or another tab's change empties it.",
  ]
}

test "a key that's held on a wall is one step" {
  tab = open_tab("/")
  tab.resize(1280, 830)
  hold_key(tab, "Right wall of house 2", "right", 10)
  tab.key_up("right")
  expect in_browser(tab).houses[1].width == 2160
  tab.click("Undo")
  expect measure(tab) == "13.60 m" and tab.is_disabled("Undo")
}

type Ending = let_go | focus_leaves | other_key_takes_over | command_hides_release | drag_begins

test "any held key is one step, which is saved however it ends" {
  set_time_limit(300s)
  (tab, knob) = (open_street(two_houses()), each(Knob.all))
  (knobs, (more, less)) = (bring_up(tab, knob), knob.keys())
  for ending in Ending.all {
    hold_key(tab, knob.label, more, 2)
    tab.press("shift")
    for _ in 0..2 { tab.key_repeat(more) }
    reached = knob.shown_in(tab)
    match ending {
      :let_go => tab.key_up(more)
      :focus_leaves => tab.focus("Export")
      :other_key_takes_over => {
        tab.key_down(less)
        tab.key_up(more)
        tab.key_repeat(less)
        tab.key_up(less)
      }

      // A Mac doesn't report a key that's let go while ⌘ is down.
      :command_hides_release => tab.press("meta")
      :drag_begins => drag(tab, if knob == :age { :length } else { :age })
    }

    _ = at_rest(tab, knobs)
    if ending is :other_key_takes_over | :drag_begins { tab.press("ctrl+z") }
    if ending is not :let_go | :other_key_takes_over { tab.key_up(more) }
    expect knob.saved_in(in_browser(tab)) == reached
    undo_through(tab, [two_houses()])
  }
}

test "separate presses are separate steps" {
  tab = open_tab("/")
  for _ in 0..3 { tab.press_in("Street length", "right") }
  expect street_length(tab) == "90.80 m"
  tab.click("Undo")
  expect street_length(tab) == "90.70 m"
}

test "each press of a key on any knob is a step of its own" {
  set_time_limit(120s)
  (tab, knob) = (open_street(two_houses()), each(Knob.all))
  knobs = bring_up(tab, knob)
  var earlier: List<Street> = []
  for _ in 0..3 {
    earlier.push(at_rest(tab, knobs))
    tab.press_in(knob.label, knob.keys().0)
  }

  undo_through(tab, earlier)
}

// With one after another.

test "a slider's gestures go to the house that's selected now" {
  set_time_limit(120s)
  tab = open_street(two_houses())
  tab.click("Go to house 2")
  drag(tab, :width)
  dragged = in_browser(tab)
  expect dragged.houses[0].width == 700 and dragged.houses[1].width > 1000
  hold_key(tab, "Width", "right", 3)
  tab.key_up("right")
  pressed = in_browser(tab)
  expect pressed.length() == dragged.length() + 30
  touch(tab, :width, 60.0, 0.0)
  tab.cancel_touch()
  expect tab.value("Width") == "{pressed.houses[1].width}"
  undo_through(tab, [two_houses(), dragged])
}

test "the keys move a handle under a finger whose drag was called off" {
  set_time_limit(120s)
  tab = open_street(two_houses())
  touch(tab, :wall, 40.0, 0.0)
  tab.press_in(Knob.wall.label, "escape")
  tab.finger_move(Knob.wall.label, 15.0, 100.0)
  tab.press("right")
  tab.finger_up()
  expect at_rest(tab, [Knob.wall]).houses[0].width == 780
  undo_through(tab, [two_houses()])
}
