// What the illustrator chooses about one house.
import ./bays { BayLimit, Rhythm, Width }
import ./floors { Height, Stacking, most_height }
import ./geometry { Box }
import ./luck { Luck }

pub const widest_alley = 800

pub type Alley = Int where 0 <= it <= widest_alley

pub table Balconies | label: Str {
  everywhere        | "Everywhere"
  middle            | "Middle"
  checkered         | "Checkered"
  galleries         | "Galleries"
  scattered         | "Scattered"
  nowhere           | "None"
}

pub table Ground | label: Str {
  shops          | "Shops"
  arcade         | "Arcade"
  homes          | "Homes"
}

pub table Trade | label: Str {
  bakery        | "Bakery"
  florist       | "Flowers"
  cafe          | "Café"
  books         | "Books"
  grocer        | "Fruit"
  tailor        | "Tailor"
  fishmonger    | "Fish"
  cheesemonger  | "Cheese"
}

pub table Door | label: Str {
  paneled      | "Paneled"
  fanlight     | "Fanlight"
  portico      | "Portico"
  studded      | "Studded"
  nouveau      | "Nouveau"
}

// `overhang` is how far it reaches past each wall, and `rise` how far above, with its chimney.
pub table Cornice | label: Str | overhang: Int | rise: Int {
  dentils         | "Dentils"  | 14            | 160
  brackets        | "Brackets" | 28            | 160
  balustrade      | "Urns"     | 14            | 160
  gable           | "Gable"    | 14            | 226
  tiled           | "Tiles"    | 22            | 260
  mansard         | "Mansard"  | 14            | 260
}

// How far a cornice hangs below the top of its wall.
pub const cornice_drop = 84

// The space that it takes on top of this wall.
pub fn Cornice.box(self, wall: Box) -> Box {
  Box {
    left: wall.left - @overhang,
    bottom: wall.top - cornice_drop,
    right: wall.right + @overhang,
    top: wall.top + @rise,
  }
}

pub table Window | label: Str {
  plain          | "Plain"
  arched         | "Arched"
  hooded         | "Hooded"
  pedimented     | "Pediment"
}

pub table Railing | label: Str {
  bars            | "Bars"
  scrolls         | "Scrolls"
  stone           | "Stone"
  timber          | "Timber"
}

pub table Paint | label: Str {
  ochre         | "Ochre"
  coral         | "Coral"
  rose          | "Rose"
  brick         | "Brick"
  cream         | "Cream"
  sage          | "Sage"
  lagoon        | "Lagoon"
  sky           | "Sky"
  lilac         | "Lilac"
}

// `level` counts the upper floors and `unit` the apartments along one, both from 0.
pub data Apartment { level: Size, unit: Size }

pub data Habits {
  shutters: Bool = false,
  plants: Bool = false,
  washing: Bool = false,
  basket: Bool = false,
}

// Habits that the illustrator has set herself. They're kept while the house is too small to have
// that apartment, and come back with it.
pub data Choice { apartment: Apartment, habits: Habits }

pub data House {
  key id: Int,
  luck: Luck,
  width: Width = 1000,
  height: Height = 1500,
  alley: Alley = 0,  // The gap between this house and the next.
  rhythm: Rhythm = :even,
  bay_limit: BayLimit = bays.most_bays,
  stacking: Stacking = :even,
  balconies: Balconies = :checkered,
  ground: Ground = :shops,
  trade: Trade = :bakery,  // The first shop's. The others follow in the order of the table.
  door: Door = :paneled,
  cornice: Cornice = :dentils,
  window: Window = :plain,
  railing: Railing = :bars,
  paint: Paint = :ochre,
  choices: List<Choice> = [],
}

pub fn House.habits_chosen_for(self, apartment: Apartment) -> Habits? {
  @choices.first_where(choice => choice.apartment == apartment)?.habits
}

// With none, the household goes back to its own habits.
pub fn House.choose_habits(edit self, apartment: Apartment, chosen: Habits?) {
  @choices.retain(choice => choice.apartment != apartment)
  if chosen is some(habits) { @choices.push(Choice { apartment, habits }) }
}

pub fn House.has_balcony(self, level: Size, bay: Size, bay_count: Size) -> Bool {
  from_end = min(bay, bay_count - 1 - bay)
  match @balconies {
    :everywhere => true
    :middle => from_end == (bay_count - 1) / 2
    :checkered => (from_end + level) % 2 == 0
    :galleries => level % 2 == 0
    :scattered => @luck.about("balcony").at(level).at(bay).happens(45)
    :nowhere => false
  }
}

// A house whose every choice is left to luck.
pub fn House.invent(id: Int, luck: Luck, tallest: Height = most_height) -> House {
  require tallest >= 1200

  has_alley = luck.about("alley").happens(35)
  House {
    id,
    luck,
    width: 10 * luck.about("width").between(65, 140),
    height: 10 * luck.about("height").between(120, min(185, tallest / 10)),
    alley: if has_alley { 10 * luck.about("gap").between(25, 45) } else { 0 },
    rhythm: luck.about("rhythm").pick(Rhythm.all),
    stacking: luck.about("stacking").pick(Stacking.all),
    balconies: luck.about("balconies").pick(Balconies.all.filter(rule => rule != :nowhere)),
    ground: luck.about("ground").pick([Ground.shops, :shops, :shops, :arcade, :homes]),
    trade: luck.about("trade").pick(Trade.all),
    door: luck.about("door").pick(Door.all),
    cornice: luck.about("cornice").pick(Cornice.all),
    window: luck.about("window").pick(Window.all),
    railing: luck.about("railing").pick(Railing.all),
    paint: luck.about("paint").pick(Paint.all),
  }
}

// Two houses of one color would run together, so this takes the next paint if it has to.
pub fn House.beside(self, neighbor: House) -> House {
  next = Paint.all[(Int(@paint) + 1) % Paint.all.size]
  House { ..self, paint: if @paint == neighbor.paint { next } else { @paint } }
}
