// Divides the ground floor between a front door and the shops or rooms beside it. These follow the
// bays above, so they line up with the windows.
import ./bays { Bays }
import ./geometry { Box }
import ./house { House, Trade }

pub type Use = entrance | room | shop(Trade) | stall(Trade)

// A stretch of the ground floor, which is one or two bays wide.
pub data Frontage { use: Use, left: Int, right: Int }

pub fn Frontage.middle(self) -> Int { (@left + @right) / 2 }

// The space that a shop's awning takes. Two awnings leave just enough room between them for a
// basket.
pub fn Frontage.awning(self) -> Box {
  Box { left: @left + 24, bottom: 232, right: @right - 24, top: 304 }
}

// A small house with shops keeps its door at one end, which leaves room for a proper shop window.
fn entrance_bay(house: House, count: Size) -> Int {
  if house.ground != :shops or count > 4 { return (count - 1) / 2 }
  if house.luck.about("entrance").happens(50) { 0 } else { count - 1 }
}

pub fn divide(house: House, bays: Bays) -> List<Frontage> {
  // There's one front door, and the frontages run from margin to margin with no gap or overlap.
  claim result.count(frontage => frontage.use == :entrance) == 1
  claim result[0].left == bays.left_margin
  claim every at in 1..result.size { result[at].left == result[at - 1].right }
  claim result[result.size - 1].right == bays.width - bays.right_margin

  count = bays.all.size
  entrance = entrance_bay(house, count)
  var frontages = List<Frontage>(), bay = 0, trade = house.trade
  while bay < count {
    invariant frontages.count(frontage => frontage.use == :entrance)
      == if bay > entrance { 1 } else { 0 }
    invariant if frontages.is_empty() { bay == 0 } else { frontages[0].left == bays.left_margin }

    use: Use = match house.ground {
      _ if bay == entrance => :entrance
      :homes => :room
      :shops => :shop(trade)
      :arcade => :stall(trade)
    }

    span = if use is :shop(_) and bay + 1 < count and bay + 1 != entrance { 2 } else { 1 }
    frontages.push(Frontage { use, left: bays.left_of(bay), right: bays.left_of(bay + span) })
    if use != :entrance { trade = Trade.all[(Int(trade) + 1) % Trade.all.size] }
    bay += span
  }

  frontages
}
