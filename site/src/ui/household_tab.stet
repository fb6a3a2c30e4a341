// Who lives in the selected apartment, what they put out, and how their ropes fared.
import ../rules/airspace { Airspace }
import ../rules/baskets
import ../rules/house { Habits }
import ../rules/households { Household }
import ../rules/plots { Plot }
import ./editor
import ./selection
import ./words

fn choose(habits: Habits?) {
  apartment = selection.household.apartment
  selection.change_house(house => house.choose_habits(apartment, habits))
}

fn washing_news(air: Airspace, plot: Plot, household: Household) -> Text {
  address = plot.address_of(household)
  line = air.lines.first_where(each => each.users.has(address))
    else return "There's no route for a line, so it's on the railing."
  if line.from.x < plot.left or line.to.x > plot.right() {
    return "It's on a line to the next house."
  }

  if line.users.size > 1 {
    "It's on a line shared with next door."
  } else {
    "It's on a line of their own."
  }
}

fn basket_news(air: Airspace, plot: Plot, household: Household) -> Text {
  if air.baskets.first_where(each => each.owner == plot.address_of(household)) is some(basket) {
    return "It has a clear {words.meters(basket.hook.y)} down to the sidewalk."
  }

  obstacles = baskets.obstacles(air, plot, household).map(each => copy each.phrase)
  "It stays indoors, since it would hit {obstacles.join(" or ")}."
}

pub view HouseholdTab() {
  (plot, household) = (selection.plot, selection.household)
  habits = household.habits
  at = plot.households.find_where(each => each.apartment == household.apartment) else 0

  <div class="sliders">
    <label>
      "Apartment"
      <select
        value={at}
        on.change={selection.select_apartment(selection.plot.households[value].apartment)}
      >
        for index, each in plot.households key index {
          <option value={index}>{words.nameplate(each)}</option>
        }
      </select>
    </label>
    if plot.house.habits_chosen_for(household.apartment) is none {
      <p class="muted">"Click any apartment of this house to meet its household."</p>
    } else {
      <button class="small" on.click={choose(none)}>"Let them choose again"</button>
    }
  </div>
  <fieldset class="habits">
    <legend>"The {household.surname()} household has"</legend>
    <Habit
      label="Shutters"
      is_on={habits.shutters}
      on.turn={choose(Habits { ..habits, shutters: value })}
    >
      if household.has_shutters_closed { "They keep them closed." } else { "They keep them open." }
    </Habit>
    <Habit
      label="Plants"
      is_on={habits.plants}
      on.turn={choose(Habits { ..habits, plants: value })}
    >
      "They tend {household.cells.size.with_noun("trough", "troughs")} of flowers."
    </Habit>
    <Habit
      label="Washing"
      is_on={habits.washing}
      on.turn={choose(Habits { ..habits, washing: value })}
    >
      {washing_news(editor.scene.air, plot, household)}
    </Habit>
    <Habit
      label="A basket"
      is_on={habits.basket}
      on.turn={choose(Habits { ..habits, basket: value })}
    >
      {basket_news(editor.scene.air, plot, household)}
    </Habit>
  </fieldset>
}

view Habit(label: Str, is_on: Bool, children: view(), on.turn: Bool) {
  <label>
    <input type="checkbox" role="switch" checked={is_on} on.change={on.turn(checked)}/>{label}
  </label>
  <p class="muted" role="status">
    if is_on { children() }
  </p>
}
