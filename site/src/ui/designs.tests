import json
import test_tabs { BrowserTab, css, open_tab, role }
import ../helpers {
  choose_file, design_name, download_banner, in_browser, last_download, measure, open_house,
  open_street, plain_house, street_length, widths,
}
import ../rules/design_file
import ../rules/house { Apartment, Habits, House }
import ../rules/luck { Luck }
import ../rules/sample
import ../rules/street { Street }

with test_tabs

const refusal = "That file isn't a street design, so nothing was changed."

fn shows_question(tab: BrowserTab) -> Bool { tab.is_visible("Replace this street?") }

// All that a refusal or a Cancel has to leave alone.
fn state_of(tab: BrowserTab) -> (Street, Text, Bool, Bool, Int) {
  (can_undo, can_redo) = (tab.is_enabled("Undo"), tab.is_enabled("Redo"))
  (in_browser(tab), widths(tab), can_undo, can_redo, tab.downloads().size)
}

test "the saved file has the street as it's shown, and saving isn't a step to undo" {
  tab = open_tab("/")
  tab.type("Width", "2000")
  tab.click("Light: Night")
  tab.click("Light: Noon")
  tab.click("Undo")
  stored = tab.stored(:local, "street")
  tab.click("Save design")
  var expected = sample.street()
  (expected.houses[1].width, expected.light) = (2000, :night)
  expect tab.downloads().size == 1
    and design_file.parse(last_download(tab, design_name)) == expected
  expect tab.stored(:local, "street") == stored and tab.is_enabled("Redo")
  for _ in 0..2 { tab.click("Undo") }
  expect measure(tab) == "13.60 m" and tab.is_disabled("Undo")
}

test "one click on New street doesn't destroy work that's in no file" {
  tab = open_tab("/")
  tab.type("Width", "2000")
  tab.click("New street")
  tab.reload()
  expect widths(tab) == "820 2000 800 1260 1090 600 1180 860"
}

test "New street asks only about a street that has been worked on" {
  tab = open_tab("/")
  for _ in 0..2 {
    before = widths(tab)
    tab.click("New street")
    expect not shows_question(tab) and widths(tab) != before
  }

  tab.type("Age", "90")
  tab.focus("New street")
  state = state_of(tab)
  tab.click("New street")
  expect shows_question(tab)
  tab.click("Cancel")
  expect state_of(tab) == state and tab.value("Age") == "90"
  tab.click("Undo")
  expect tab.value("Age") == "40"
  tab.click("New street")
  expect not shows_question(tab) and widths(tab) != state.1
}

test "a street that another tab changes during the question is the one that's saved" {
  tab = open_house(770)
  tab.click("New street")
  other = open_tab("/")
  other.click("Light: Night")
  theirs = in_browser(other)
  tab.click("Save design and replace")
  expect theirs.light == :night and design_file.parse(last_download(tab, design_name)) == theirs
  expect in_browser(tab).houses.size == 8 and in_browser(tab).light == :night
}

test "an answer doesn't replace a street that its tab slept through" {
  tab = open_house(770)
  tab.click("New street")
  newer = Street { houses: [plain_house(2, 900)] }
  tab.store(:local, "street", json.encode(newer), is_heard: false)
  tab.click(each("Replace", "Save design and replace"))
  expect in_browser(tab) == newer and widths(tab) == "900" and not shows_question(tab)
  tab.click("New street")
  expect shows_question(tab)
}

test "an opened design has its own light and drawing, and is one step to undo" {
  set_time_limit(120s)
  tab = open_tab("/")
  tab.type("Width", "2000")
  tab.click("Light: Night")
  svg = download_banner(tab)
  tab.click("Save design")
  tab.click("New street")
  expect not shows_question(tab)
  design = last_download(tab, design_name)
  tab.click("Light: Noon")
  tab.reload()
  invented = widths(tab)
  choose_file(tab, design)
  expect shows_question(tab)
  tab.click("Replace")
  expect street_length(tab) == "96.90 m" and tab.is_checked("Light: Night")
  expect download_banner(tab) == svg
  tab.click("Undo")
  expect widths(tab) == invented and tab.is_checked("Light: Noon") and tab.is_disabled("Undo")
  tab.click("Redo")
  tab.reload()
  expect street_length(tab) == "96.90 m" and tab.is_checked("Light: Night")
}

test "a street that's saved as it's replaced can be opened twice running, and other tabs show it" {
  set_time_limit(120s)
  (other, tab) = (open_tab("/"), open_tab("/"))
  tab.type("Width", "2000")
  tab.click("New street")
  tab.click("Save design and replace")
  expect tab.downloads().size == 1 and street_length(tab) != "96.90 m"
  choose_file(tab, last_download(tab, design_name))
  expect not shows_question(tab) and street_length(tab) == "96.90 m"
  expect street_length(other) == "96.90 m"
  tab.press_in("Right wall of house 1", "right")
  expect street_length(tab) != "96.90 m"
  choose_file(tab, last_download(tab, design_name))
  tab.click("Replace")
  expect street_length(tab) == "96.90 m"
}

test "a design keeps the habits of an apartment that its house is too low to have" {
  set_time_limit(120s)
  habits = ["Shutters", "Plants", "Washing", "A basket"]
  top_left = "Floor 3, no. 1: "
  tab = open_tab("/")
  tab.click("Households")
  name = tab.texts(css("option")).first_where(it => it.starts_with(top_left))
    else panic("house 2 has three upper floors")
  tab.type("Apartment", name)
  for habit in habits {
    if tab.is_checked(habit) != (habit == "Washing") { tab.click(habit) }
  }

  expect in_browser(tab).houses[1].choices.size == 1
  tab.click("Floors")
  expect tab.value("Height") == "1830" and tab.has_text(css(".tab-page"), "3 upper floors")
  tab.type("Height", "900")
  tab.click("Save design")
  elsewhere = open_tab("/", browser: "another computer")
  choose_file(elsewhere, last_download(tab, design_name))
  elsewhere.click("Floors")
  expect elsewhere.value("Height") == "900"
  elsewhere.type("Height", "1830")
  elsewhere.click("Households")
  elsewhere.type("Apartment", name)
  expect habits.filter(habit => elsewhere.is_checked(habit)) == ["Washing"]
}

test "a file that isn't a design is refused before any question, and changes nothing" {
  set_time_limit(120s)
  tab = open_street(Street { houses: [plain_house(1, 770), plain_house(2, 500)], age: 40 })
  for _ in 0..2 { tab.press_in("Right wall of house 2", "right") }
  tab.click("Undo")
  design = json.encode(in_browser(tab))
  twenty = json.encode(Street.invent(Luck { seed: 1 }, 20))
  texts: List<Text> = [
    "",
    download_banner(tab),
    design.first_bytes(design.size / 2),
    `{"houses":[]}`,
    twenty.replace(`"houses":[`, `"houses":[{"id":21,"luck":{"seed":1}},`),
    design.replace(`"width":770`, `"width":399`),
    design.replace(`"age":40`, `"age":101`),
    design.replace(`"id":2`, `"id":1`),
    design.replace(`"width":770`, `"widht":770`),
    design + design,
    "[".repeat(100_000),
  ]

  state = state_of(tab)
  for contents in texts.map(text => concat([text])) + [[0x89, 'P', 'N', 'G']] {
    expect not tab.is_visible(refusal)
    choose_file(tab, contents)
    expect tab.texts(role(:alert)) == [refusal] and not shows_question(tab)
    expect state_of(tab) == state
    tab.click("OK")
  }

  tab.click("Redo")
  expect widths(tab) == "770 660" and tab.is_disabled("Redo")
  for _ in 0..2 { tab.click("Undo") }
  expect widths(tab) == "770 500" and tab.is_disabled("Undo")
}

test "the largest street exports the same drawing on another computer" {
  set_time_limit(300s)
  var street = Street.invent(Luck { seed: 6 }, 20)
  for edit house in street.houses {
    (house.width, house.height, house.rhythm, house.stacking) = (3000, 2400, :close, :modest)
    for index in 0..48 {
      luck = house.luck.at(index)
      house.choose_habits(
        Apartment { level: index / 8, unit: index % 8 },
        Habits {
          shutters: luck.at(0).happens(50),
          plants: luck.at(1).happens(50),
          washing: luck.at(2).happens(50),
          basket: luck.at(3).happens(50),
        },
      )
    }
  }

  tab = open_street(street)
  expect tab.has_text(css(".summary"), "20 houses · 960 households")
  tab.click("Save design")
  elsewhere = open_tab("/", browser: "another computer")
  choose_file(elsewhere, last_download(tab, design_name))
  expect in_browser(elsewhere) == street and download_banner(elsewhere) == download_banner(tab)
}

// The proof that a design reads back takes it on trust that the browser reads numbers exactly.
test "a design with the largest numbers that it may have opens as it was, and can be added to" {
  var house = House { ..plain_house(Int.max_value(), 770), luck: Luck { seed: 0xffffffff } }
  house.choose_habits(Apartment { level: 1 << 56, unit: (1 << 56) - 1 }, Habits { basket: true })
  street = Street { houses: [house, plain_house(-Int.max_value(), 400)] }
  tab = open_tab("/")
  choose_file(tab, design_file.write(street))
  tab.click("Save design")
  expect last_download(tab, design_name) == design_file.write(street)
  tab.click("Duplicate")
  expect widths(tab) == "770 770 400"
}

test "the keyboard can save, open and answer, and gets its place back" {
  tab = open_house(770)
  tab.press_in("Save design", "enter")
  tab.press_in("Right wall of house 1", "right")
  tab.focus("Save design")
  tab.press("shift+tab")
  expect tab.is_focused("Open design")
  choose_file(tab, last_download(tab, design_name))
  expect tab.is_focused("Save design and replace")
  tab.press("ctrl+z")
  tab.press("escape")
  expect widths(tab) == "850" and tab.is_focused("Open design")
  choose_file(tab, last_download(tab, design_name))
  tab.press("tab")
  tab.press("enter")
  expect widths(tab) == "770" and tab.is_focused("Open design")
}

test "the buttons, the refusal and the question all fit a phone" {
  set_time_limit(120s)
  (tab, width) = (open_house(770), each(320, 390))
  tab.resize(width, 700)
  choose_file(tab, "")
  expect tab.is_visible(refusal) and not tab.overflows_horizontally(css("html"))
  tab.tap("New street")
  for box in tab.bounding_boxes(css("header button, dialog button")) {
    expect box.x >= 0.0 and box.x + box.width <= F64(width)
  }

  tab.tap("Save design and replace")
  expect tab.downloads().size == 1 and not tab.is_visible(refusal)
  expect tab.texts(css("header .primary")) == ["Export"]
}

type Answer = save_first | replace | cancel | escape

type Step =
  | set_light
  | widen
  | undo
  | redo
  | save
  | reload
  | work_in_another_tab
  | new_street
  | open
  | open_junk

// Checks that the page is asking just if it should be, and answers. Returns whether to go ahead.
fn answer_if_due(tab: BrowserTab, answer: Answer, before: Street, safe: Street?) -> Bool {
  expect shows_question(tab) == (before != sample.street() and before != safe)
  if not shows_question(tab) { return true }
  expect in_browser(tab) == before
  files = tab.downloads().size
  match answer {
    :save_first => tab.click("Save design and replace")
    :replace => tab.click("Replace")
    :cancel => tab.click("Cancel")
    :escape => tab.press("escape")
  }

  expect not shows_question(tab)
  expect tab.downloads().size == if answer == :save_first { files + 1 } else { files }
  if answer == :save_first {
    expect design_file.parse(last_download(tab, design_name)) == before
  }

  answer is :save_first | :replace
}

test "whatever came before, the page asks just when work would be lost, and does as it's told" {
  set_time_limit(300s)
  (tab, walk) = (open_tab("/"), Luck { seed: u32(each(0..8)) })

  // The street that this tab most recently saved, opened or got from New street.
  var safe: Street? = none
  for turn in 0..40 {
    (luck, before) = (walk.at(turn), in_browser(tab))
    answer = luck.about("answer").pick(Answer.all)
    match luck.pick(Step.all[..] + [Step.new_street, :open]) {
      :set_light => tab.click(luck.about("light").pick(["Light: Night", "Light: Morning"]))
      :widen => tab.press_in("Right wall of house 1", "right")
      :undo => tab.press("ctrl+z")
      :redo => tab.press("ctrl+shift+z")
      :save => {
        tab.click("Save design")
        expect design_file.parse(last_download(tab, design_name)) == before
        safe = before
      }
      :reload => {
        tab.reload()
        safe = none
      }
      :work_in_another_tab =>
        tab.store(:local, "street", json.encode(Street { houses: [plain_house(1, 770)] }))
      :open => {
        saved = tab.downloads().filter_map(file => design_file.parse(file.text()))
        design = luck.about("file").pick(saved + [Street { houses: [plain_house(3, 900)], age: 7 }])
        state = state_of(tab)
        choose_file(tab, design_file.write(design))
        if answer_if_due(tab, answer, before, safe) {
          expect in_browser(tab) == design
          safe = design
        } else {
          expect state_of(tab) == state
        }
      }
      :open_junk => {
        state = state_of(tab)
        choose_file(tab, "junk")
        expect tab.is_visible(refusal) and not shows_question(tab) and state_of(tab) == state
      }
      :new_street => {
        state = state_of(tab)
        tab.click("New street")
        if answer_if_due(tab, answer, before, safe) {
          after = in_browser(tab)
          expect after != before and after == Street { ..before, houses: after.houses }
          safe = after
        } else {
          expect state_of(tab) == state
        }
      }
    }
  }
}
