import json
import test_tabs { BrowserTab, open_tab }
import ../helpers { measure, open_house, plain_house, widths }
import ../rules/design_file
import ../rules/luck { Luck }
import ../rules/sample
import ../rules/street { Street }

with test_tabs

fn last_design(tab: BrowserTab) -> Text {
  file = tab.downloads().last() else panic("nothing was downloaded")
  expect file.name == "street-of-balconies.json"
  file.text()
}

fn shows_question(tab: BrowserTab) -> Bool { tab.is_visible("Replace this street?") }

// The street that a reload would show.
fn in_browser(tab: BrowserTab) -> Street {
  json.decode<Street>(tab.stored(:local, "street") else return sample.street())
}

// All that a refusal or a Cancel has to leave alone.
fn state_of(tab: BrowserTab) -> (Street, Text, Bool, Bool, Int) {
  (can_undo, can_redo) = (tab.is_enabled("Undo"), tab.is_enabled("Redo"))
  (in_browser(tab), widths(tab), can_undo, can_redo, tab.downloads().size)
}

test "the saved file has the street as it's shown, and saving isn't a step to undo" {
  tab = open_tab("/")
  tab.type("Width", "2000")
  tab.click("Light: Night")
  tab.click("Light: Noon")
  tab.click("Undo")
  stored = tab.stored(:local, "street")
  tab.click("Save design")
  var expected = sample.street()
  (expected.houses[1].width, expected.light) = (2000, :night)
  expect tab.downloads().size == 1 and design_file.parse(last_design(tab)) == expected
  expect tab.stored(:local, "street") == stored and tab.is_enabled("Redo")
  for _ in 0..2 { tab.click("Undo") }
  expect measure(tab) == "13.60 m" and tab.is_disabled("Undo")
}

test "one click on New street doesn't destroy work that's in no file" {
  tab = open_tab("/")
  tab.type("Width", "2000")
  tab.click("New street")
  tab.reload()
  expect widths(tab) == "820 2000 800 1260 1090 600 1180 860"
}

test "New street asks only about a street that has been worked on" {
  tab = open_tab("/")
  for _ in 0..2 {
    before = widths(tab)
    tab.click("New street")
    expect not shows_question(tab) and widths(tab) != before
  }

  tab.type("Age", "90")
  tab.focus("New street")
  state = state_of(tab)
  tab.click("New street")
  expect shows_question(tab)
  tab.click("Cancel")
  expect state_of(tab) == state and tab.value("Age") == "90"
  tab.click("Undo")
  expect tab.value("Age") == "40"
  tab.click("New street")
  expect not shows_question(tab) and widths(tab) != state.1
}

test "a street that another tab changes during the question is the one that's saved" {
  tab = open_house(770)
  tab.click("New street")
  other = open_tab("/")
  other.click("Light: Night")
  theirs = in_browser(other)
  tab.click("Save design and replace")
  expect theirs.light == :night and design_file.parse(last_design(tab)) == theirs
  expect in_browser(tab).houses.size == 8 and in_browser(tab).light == :night
}

test "an answer doesn't replace a street that its tab slept through" {
  tab = open_house(770)
  tab.click("New street")
  newer = Street { houses: [plain_house(2, 900)] }
  tab.store(:local, "street", json.encode(newer), is_heard: false)
  tab.click(each("Replace", "Save design and replace"))
  expect in_browser(tab) == newer and widths(tab) == "900" and not shows_question(tab)
  tab.click("New street")
  expect shows_question(tab)
}

type Answer = save_first | replace | cancel | escape

type Step = set_light | widen | undo | redo | save | reload | work_in_another_tab | new_street

// Checks that the page is asking just if it should be, and answers. Returns whether to go ahead.
fn answer_if_due(tab: BrowserTab, answer: Answer, before: Street, safe: Street?) -> Bool {
  expect shows_question(tab) == (before != sample.street() and before != safe)
  if not shows_question(tab) { return true }
  expect in_browser(tab) == before
  files = tab.downloads().size
  match answer {
    :save_first => tab.click("Save design and replace")
    :replace => tab.click("Replace")
    :cancel => tab.click("Cancel")
    :escape => tab.press("escape")
  }

  expect not shows_question(tab)
  expect tab.downloads().size == if answer == :save_first { files + 1 } else { files }
  if answer == :save_first { expect design_file.parse(last_design(tab)) == before }
  answer is :save_first | :replace
}

test "whatever came before, the page asks just when work would be lost, and does as it's told" {
  set_time_limit(300s)
  (tab, walk) = (open_tab("/"), Luck { seed: u32(each(0..8)) })

  // The street that this tab most recently saved, opened or got from New street.
  var safe: Street? = none
  for turn in 0..40 {
    (luck, before) = (walk.at(turn), in_browser(tab))
    answer = luck.about("answer").pick(Answer.all)
    match luck.pick(Step.all[..] + [Step.new_street]) {
      :set_light => tab.click(luck.about("light").pick(["Light: Night", "Light: Morning"]))
      :widen => tab.press_in("Right wall of house 1", "right")
      :undo => tab.press("ctrl+z")
      :redo => tab.press("ctrl+shift+z")
      :save => {
        tab.click("Save design")
        expect design_file.parse(last_design(tab)) == before
        safe = before
      }
      :reload => {
        tab.reload()
        safe = none
      }
      :work_in_another_tab =>
        tab.store(:local, "street", json.encode(Street { houses: [plain_house(1, 770)] }))
      :new_street => {
        state = state_of(tab)
        tab.click("New street")
        if answer_if_due(tab, answer, before, safe) {
          after = in_browser(tab)
          expect after != before and after == Street { ..before, houses: after.houses }
          safe = after
        } else {
          expect state_of(tab) == state
        }
      }
    }
  }
}
