// Divides the upper floors into apartments, and moves a household into each.
import ./facade { Cell, Facade, a_row_is_one_floor }
import ./geometry { Box }
import ./house { Apartment, Habits, House }
import ./luck { Luck }

const bays_per_apartment = 2

const surnames: List<Text> = """
  Abara Almeida Aydin Baptiste Benali Bianchi Castro Costa Demir Duarte Esposito Farouk Ferrante
  Gallo Haddad Horvat Ibarra Jansen Kaya Kovac Laurent Levi Mansour Marino Mendes Moreau Nasser
  Novak Okafor Ortega Pappas Petrov Quintero Rahman Romano Rossi Saleh Santos Silva Tanaka Toscano
  Urban Varga Vidal Weiss Yilmaz Zahra Zeller
  """.words()
  .list()
  .map(name => copy name)

pub type Household {
  pub readonly apartment: Apartment,
  pub readonly luck: Luck,
  pub readonly cells: List<Cell>,
  pub readonly habits: Habits,
  pub readonly is_looking_out: Bool,
  pub readonly has_shutters_closed: Bool,
}
  claim @cells.size > 0
  // There's someone to hold a basket's rope, and nobody looks out through closed shutters.
  claim if @habits.basket { @is_looking_out }
  claim if @has_shutters_closed { @habits.shutters and not @is_looking_out }

// A household does as the illustrator chose, and if she didn't, it has shutters, plants or washing.
pub spec fn Household.has_habits_for(self, house: House) -> Bool {
  match house.habits_chosen_for(@apartment) {
    some(chosen) => @habits == chosen
    none => @habits.shutters or @habits.plants or @habits.washing
  }
}

pub spec fn Household.is_on_its_floor(self) -> Bool {
  every cell in @cells { cell.level == @apartment.level }
}

pub fn Household.surname(self) -> Text { @luck.about("surname").pick(surnames) }

pub fn Household.has_cat_in_window(self) -> Bool {
  not @is_looking_out and not @has_shutters_closed and @luck.about("cat").happens(40)
}

// The part of the wall that the apartment lies behind.
pub fn Household.wall(self) -> Box {
  Box { ..@cells[0].wall, right: @cells[@cells.size - 1].wall.right }
}

// Each household has one thing that it's known for, and may do the others too.
fn usual_habits(luck: Luck, neighborliness: Int) -> Habits {
  claim result.shutters or result.plants or result.washing

  known_for = luck.about("known for").between(0, 2)
  Habits {
    shutters: known_for == 0 or luck.about("shutters").happens(45),
    plants: known_for == 1 or luck.about("plants").happens(neighborliness / 3),
    washing: known_for == 2 or luck.about("washing").happens(neighborliness / 5),
    basket: luck.about("basket").happens(neighborliness * 2 / 5),
  }
}

fn Household.new(
  house: House,
  apartment: Apartment,
  take cells: List<Cell>,
  neighborliness: Int,
) -> Household {
  proved require cells.size > 0
  claim result.apartment == apartment and result.cells == cells and result.has_habits_for(house)

  luck = house.luck.about("household").at(apartment.level).at(apartment.unit)
  habits = house.habits_chosen_for(apartment) else usual_habits(luck, neighborliness)
  is_looking_out = habits.basket or luck.about("looking out").happens(neighborliness / 2)
  is_reserved = luck.about("reserved").happens(70 - neighborliness * 2 / 3)
  has_shutters_closed = habits.shutters and is_reserved and not is_looking_out
  Household { apartment, luck, cells, habits, is_looking_out, has_shutters_closed }
}

// Apartments are counted from the left, so that those already there stay put when a house widens.
pub fn move_in(house: House, facade: Facade, neighborliness: Int) -> List<Household> {
  claim result.flat_map(household => household.cells) == facade.cells
  claim every household in result { household.has_habits_for(house) }
  claim every household in result { household.is_on_its_floor() }
  claim every later in 0..result.size {
    every earlier in 0..later { result[earlier].apartment != result[later].apartment }
  }

  var households = List<Household>()
  for level, floor in facade.cells.chunks(facade.bays.all.size) {
    invariant households.flat_map(household => household.cells)
        + _rest.remaining().flat_map(it => it)
      == facade.cells

    proof a_row_is_one_floor(facade, level, floor)
    spec below = households.flat_map(household => household.cells)
    for unit, cells in floor.chunks(bays_per_apartment) {
      invariant households.flat_map(household => household.cells)
          + _rest.remaining().flat_map(it => it)
        == below + floor
      invariant every household in households {
        household.apartment.level < level
          or (household.apartment.level == level and household.apartment.unit < unit)
      }

      households.push(Household(house, Apartment { level, unit }, cells, neighborliness))
    }
  }

  households
}
