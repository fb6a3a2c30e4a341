// Finds a route for each household's washing. This only proposes lines, and the airspace decides.
import ./airspace { Address, Airspace, Fixture, Line }
import ./facade { Cell, sill_depth, sill_height }
import ./geometry { Point }
import ./households { Household }
import ./luck { Luck }
import ./plots { Plot }

const shortest_line = 100

// These two are how high above the floor a line is tied. Each has to be on a sill and on a
// balcony's railing alike, and the artwork puts its pegs wherever the ties are.

// A line to the next house is tied just under the top of a sill.
const link_height = sill_height - 2

// A line along a wall is tied at a sill's underside, so that it passes below the window boxes.
const under_sill_height = sill_height - sill_depth

// It runs from left to right, and both of its ends are tied to a sill or a balcony, on one house or
// on two.
pub spec fn is_tied(line: Line, plots: [Plot]) -> Bool {
  any left in plots {
    any right in plots { runs_between(line, left, right) }
  }
}

// A line's box would be inside out, and meet nothing, if its ties were the wrong way round.
spec fn runs_between(line: Line, left: Plot, right: Plot) -> Bool {
  line.from.x < line.to.x and has_tie_at(left, line.from) and has_tie_at(right, line.to)
}

spec fn has_tie_at(plot: Plot, point: Point) -> Bool {
  any cell in plot.facade.cells { is_on_an_end(cell, point.x - plot.left, point.y) }
}

// At the end of the cell's balcony or sill, between its underside and its top. A sill's depth
// includes the room for a window box. This doesn't call `perch`, so that a slip there can't hide.
spec fn is_on_an_end(cell: Cell, x: Int, y: Int) -> Bool {
  match cell.balcony {
    some(box) => (x == box.left or x == box.right) and box.bottom <= y <= box.top
    none => (x == cell.frame.left - 17 or x == cell.frame.right + 17)
      and cell.frame.bottom - 36 <= y <= cell.frame.bottom
  }
}

// Lines between houses go up first, since they have the fewest routes to choose from.
pub fn hang_out(edit air: Airspace, plots: [Plot], neighborliness: Int) {
  claim every prop in air.props { prop.thing is :airing(_) or (old air).props.has(prop) }
  claim every line in air.lines { is_tied(line, plots) or (old air).lines.has(line) }

  for at in 1..plots.size {
    link_houses(edit air, plots[at - 1], plots[at], neighborliness)
  }

  for plot in plots {
    invariant every prop in air.props { prop.thing is :airing(_) or (old air).props.has(prop) }

    for at, household in plot.households {
      address = plot.address_of(household)
      if not household.habits.washing or air.lines.any(line => line.users.has(address)) { continue }
      next_door: read Household? = plot.households.get(at + 1)
      hang_along_wall(edit air, plot, household, next_door, neighborliness)
    }
  }
}

// Each household at the end of a floor may throw a line to whoever lives most nearly opposite. If
// neither of them has washing, a line over an alley carries flags.
fn link_houses(edit air: Airspace, left: Plot, right: Plot, neighborliness: Int) {
  claim air.props == (old air).props
  claim every line in air.lines { runs_between(line, left, right) or (old air).lines.has(line) }

  facing = right.households.filter(household => household.apartment.unit == 0)
  for ours in left.households {
    cell = ours.cells[ours.cells.size - 1]
    is_at_end = cell.bay == left.facade.bays.all.size - 1
    if not is_at_end or not ours.luck.about("link").happens(neighborliness * 3 / 2) { continue }
    theirs = facing.min_by(other => (other.wall().bottom - cell.wall.bottom).abs())
      else panic("every house has an apartment at its left end")
    from = Point { x: left.perch_of(cell).right, y: cell.wall.bottom + link_height }
    to = Point { x: right.perch_of(theirs.cells[0]).left, y: theirs.wall().bottom + link_height }
    users = washer(left, ours) + washer(right, theirs)
    prove left.facade.cells.has(cell) and right.facade.cells.has(theirs.cells[0])
    if users.is_empty() and left.right() == right.left { continue }
    _ = try_line(edit air, Line { from, to, luck: ours.luck, users })
  }
}

// The household's address if it has washing, and otherwise nothing.
fn washer(plot: Plot, household: Household) -> List<Address> {
  if household.habits.washing { [plot.address_of(household)] } else { [] }
}

fn try_line(edit air: Airspace, line: Line) -> Bool {
  span = line.to.x - line.from.x
  span >= shortest_line and (line.to.y - line.from.y).abs() <= span / 3 and air.string(line)
}

// Tries a line to next door, then one under the whole apartment, then one under a single window.
// Where there's no route at all, the washing goes over the balcony's railing.
fn hang_along_wall(
  edit air: Airspace,
  plot: Plot,
  household: Household,
  next_door: read Household?,
  neighborliness: Int,
) {
  proved require plot.households.has(household)
  proved require if next_door is some(neighbor) { plot.households.has(neighbor) }
  claim every prop in air.props { prop.thing is :airing(_) or (old air).props.has(prop) }
  claim every line in air.lines { runs_between(line, plot, plot) or (old air).lines.has(line) }

  (first, last) = (household.cells[0], household.cells[household.cells.size - 1])
  (own, luck) = (washer(plot, household), household.luck)
  var routes = List<Line>()
  if next_door is some(neighbor)
      and neighbor.apartment.level == household.apartment.level
      and household.luck.about("share").happens(neighborliness / 2) {
    routes.push(under_sills(plot, last, neighbor.cells[0], own + washer(plot, neighbor), luck))
  }

  routes.push(under_sills(plot, first, last, own, luck))
  for cell in household.cells {
    invariant every route in routes { has_tie_at(plot, route.from) and has_tie_at(plot, route.to) }

    routes.push(under_sills(plot, cell, cell, own, luck))
  }

  for route in routes {
    if try_line(edit air, route) { return }
  }

  cell = household.cells.first_where(each => each.balcony is not none)
    else panic("there's always a route for a line under a window")
  if not air.place(Fixture { thing: :airing(household.luck), box: plot.perch_of(cell) }) {
    panic("no rope crosses a balcony before the baskets are lowered")
  }
}

// A level line passes under a window and its flowers, but has to stop short of a balcony.
fn under_sills(plot: Plot, first: Cell, last: Cell, users: [Address], luck: Luck) -> Line {
  proved require plot.facade.cells.has(first) and plot.facade.cells.has(last)
  proved require first.level == last.level
  claim has_tie_at(plot, result.from) and has_tie_at(plot, result.to)

  (start, end) = (plot.perch_of(first), plot.perch_of(last))
  y = first.wall.bottom + under_sill_height
  Line {
    from: Point { x: if first.balcony is none { start.left } else { start.right }, y },
    to: Point { x: if last.balcony is none { end.right } else { end.left }, y },
    luck,
    users,
  }
}
