// The house and the apartment that the dock is about, and which of its tabs is open.
import ../rules/house { Apartment, House }
import ./editor

pub table Tab | label: Str {
  bays        | "Bays"
  floors      | "Floors"
  parts       | "Doors & cornices"
  windows     | "Windows"
  finish      | "Shops & paint"
  households  | "Households"
}

var house_id = 2
var apartment = Apartment { level: 0, unit: 0 }
pub var tab = Tab.bays

// If the selected house or apartment has gone, as after an undo, the first one stands in for it.
pub live position = editor.street.position_of(@house_id) else 0
pub live house = editor.street.houses[@position]
pub live plot = editor.scene.plots[@position]

pub live household =
  @plot.households.first_where(each => each.apartment == @apartment) else @plot.households[0]

pub fn select_house(id: Int) { @house_id = id }

pub fn select_apartment(apartment: Apartment) {
  @apartment = apartment
  @tab = :households
}

pub fn open_tab(tab: Tab) { @tab = tab }

pub fn change_house(make_change: fn(edit House)) {
  at = @position
  editor.change(street => make_change(edit street.houses[at]))
}
