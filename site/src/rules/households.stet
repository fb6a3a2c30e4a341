// Divides the upper floors into apartments, and moves a household into each.
import ./facade { Cell, Facade }
import ./geometry { Box }
import ./house { Apartment, Habits, House }
import ./luck { Luck }

const bays_per_apartment = 2

const surnames: List<Text> = """
  Abara Almeida Aydin Baptiste Benali Bianchi Castro Costa Demir Duarte Esposito Farouk Ferrante
  Gallo Haddad Horvat Ibarra Jansen Kaya Kovac Laurent Levi Mansour Marino Mendes Moreau Nasser
  Novak Okafor Ortega Pappas Petrov Quintero Rahman Romano Rossi Saleh Santos Silva Tanaka Toscano
  Urban Varga Vidal Weiss Yilmaz Zahra Zeller
  """.words()
  .list()
  .map(name => copy name)

pub data Household {
  apartment: Apartment,
  luck: Luck,
  cells: List<Cell>,
  habits: Habits,
  is_looking_out: Bool,
  has_shutters_closed: Bool,
}

pub fn Household.surname(self) -> Text { @luck.about("surname").pick(surnames) }

pub fn Household.has_cat_in_window(self) -> Bool {
  not @is_looking_out and not @has_shutters_closed and @luck.about("cat").happens(40)
}

// The part of the wall that the apartment lies behind.
pub fn Household.wall(self) -> Box {
  Box { ..@cells[0].wall, right: @cells[@cells.size - 1].wall.right }
}

// Each household has one thing that it's known for, and may do the others too.
fn usual_habits(luck: Luck, neighborliness: Int) -> Habits {
  claim result.shutters or result.plants or result.washing

  known_for = luck.about("known for").between(0, 2)
  Habits {
    shutters: known_for == 0 or luck.about("shutters").happens(45),
    plants: known_for == 1 or luck.about("plants").happens(neighborliness / 3),
    washing: known_for == 2 or luck.about("washing").happens(neighborliness / 5),
    basket: luck.about("basket").happens(neighborliness * 2 / 5),
  }
}

fn Household.new(
  house: House,
  apartment: Apartment,
  take cells: List<Cell>,
  neighborliness: Int,
) -> Household {
  luck = house.luck.about("household").at(apartment.level).at(apartment.unit)
  habits = house.habits_chosen_for(apartment) else usual_habits(luck, neighborliness)
  is_looking_out = habits.basket or luck.about("looking out").happens(neighborliness / 2)
  is_reserved = luck.about("reserved").happens(70 - neighborliness * 2 / 3)
  has_shutters_closed = habits.shutters and is_reserved and not is_looking_out
  Household { apartment, luck, cells, habits, is_looking_out, has_shutters_closed }
}

// Apartments are counted from the left, so that those already there stay put when a house widens.
pub fn move_in(house: House, facade: Facade, neighborliness: Int) -> List<Household> {
  var households = List<Household>()
  for level, floor in facade.cells.chunks(facade.bays.all.size) {
    for unit, cells in floor.chunks(bays_per_apartment) {
      households.push(Household(house, Apartment { level, unit }, cells, neighborliness))
    }
  }

  households
}
