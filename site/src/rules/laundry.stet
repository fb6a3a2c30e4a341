// Finds a route for each household's washing. This only proposes lines, and the airspace decides.
import ./airspace { Address, Airspace, Fixture, Line }
import ./facade { Cell }
import ./geometry { Point }
import ./households { Household }
import ./luck { Luck }
import ./plots { Plot }

const shortest_line = 100

// Lines between houses go up first, since they have the fewest routes to choose from.
pub fn hang_out(edit air: Airspace, plots: [Plot], neighborliness: Int) {
  claim every prop in air.props { prop.thing is :airing(_) or (old air).props.has(prop) }
  claim every line in air.lines { line.from.x < line.to.x or (old air).lines.has(line) }

  for at in 1..plots.size {
    link_houses(edit air, plots[at - 1], plots[at], neighborliness)
  }

  for plot in plots {
    for at, household in plot.households {
      address = plot.address_of(household)
      if not household.habits.washing or air.lines.any(line => line.users.has(address)) { continue }
      next_door: read Household? = plot.households.get(at + 1)
      hang_along_wall(edit air, plot, household, next_door, neighborliness)
    }
  }
}

// Each household at the end of a floor may throw a line to whoever lives most nearly opposite. If
// neither of them has washing, a line over an alley carries flags.
fn link_houses(edit air: Airspace, left: Plot, right: Plot, neighborliness: Int) {
  facing = right.households.filter(household => household.apartment.unit == 0)
  for ours in left.households {
    cell = ours.cells[ours.cells.size - 1]
    is_at_end = cell.bay == left.facade.bays.all.size - 1
    if not is_at_end or not ours.luck.about("link").happens(neighborliness * 3 / 2) { continue }
    theirs = facing.min_by(other => (other.wall().bottom - cell.wall.bottom).abs())
      else panic("every house has an apartment at its left end")
    from = Point { x: left.perch_of(cell).right, y: cell.wall.bottom + 88 }
    to = Point { x: right.perch_of(theirs.cells[0]).left, y: theirs.wall().bottom + 88 }
    users = washer(left, ours) + washer(right, theirs)
    if users.is_empty() and left.right() == right.left { continue }
    _ = try_line(edit air, Line { from, to, luck: ours.luck, users })
  }
}

// The household's address if it has washing, and otherwise nothing.
fn washer(plot: Plot, household: Household) -> List<Address> {
  if household.habits.washing { [plot.address_of(household)] } else { [] }
}

fn try_line(edit air: Airspace, line: Line) -> Bool {
  span = line.to.x - line.from.x
  span >= shortest_line and (line.to.y - line.from.y).abs() <= span / 3 and air.string(line)
}

// Tries a line to next door, then one under the whole apartment, then one under a single window.
// Where there's no route at all, the washing goes over the balcony's railing.
fn hang_along_wall(
  edit air: Airspace,
  plot: Plot,
  household: Household,
  next_door: read Household?,
  neighborliness: Int,
) {
  (first, last) = (household.cells[0], household.cells[household.cells.size - 1])
  (own, luck) = (washer(plot, household), household.luck)
  var routes = List<Line>()
  if next_door is some(neighbor)
      and neighbor.apartment.level == household.apartment.level
      and household.luck.about("share").happens(neighborliness / 2) {
    routes.push(under_sills(plot, last, neighbor.cells[0], own + washer(plot, neighbor), luck))
  }

  routes.push(under_sills(plot, first, last, own, luck))
  for cell in household.cells { routes.push(under_sills(plot, cell, cell, own, luck)) }
  for route in routes {
    if try_line(edit air, route) { return }
  }

  cell = household.cells.first_where(each => each.balcony is not none)
    else panic("there's always a route for a line under a window")
  if not air.place(Fixture { thing: :airing(household.luck), box: plot.perch_of(cell) }) {
    panic("no rope crosses a balcony before the baskets are lowered")
  }
}

// A level line passes under a window and its flowers, but has to stop short of a balcony.
fn under_sills(plot: Plot, first: Cell, last: Cell, users: [Address], luck: Luck) -> Line {
  (start, end) = (plot.perch_of(first), plot.perch_of(last))
  y = first.wall.bottom + 54
  Line {
    from: Point { x: if first.balcony is none { start.left } else { start.right }, y },
    to: Point { x: if last.balcony is none { end.right } else { end.left }, y },
    luck,
    users,
  }
}
