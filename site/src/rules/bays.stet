// Splits a house's width into bays, with a margin at each end. Lengths are in centimeters.

pub const least_width = 400
pub const most_width = 3000
pub const least_margin = 40
pub const most_bays = 16

pub type Width = Int where least_width <= it <= most_width
pub type BayLimit = Int where 1 <= it <= most_bays

// The natural size of each kind of bay, and of the window in the middle of it.
pub table BayKind | width: Int | window: Int {
  narrow          | 170        | 70
  regular         | 230        | 100
  wide            | 300        | 140
}

pub table Rhythm | label: Str {
  even           | "Even"
  close          | "Close"
  alternating    | "Alternating"
  centered       | "Grand center"
  bookends       | "Bookends"
}

// Every rhythm reads the same from both ends, so a facade is always symmetrical.
pub fn Rhythm.kind_of(self, bay: Size, count: Size) -> BayKind {
  from_end = min(bay, count - 1 - bay)
  match self {
    :even => :regular
    :close => :narrow
    :alternating => if from_end % 2 == 0 { :wide } else { :narrow }
    :centered => if from_end == (count - 1) / 2 { :wide } else { :narrow }
    :bookends => if from_end == 0 { :wide } else { :regular }
  }
}

// The narrowest house that has room for this many bays.
pub fn Rhythm.width_for(self, count: Size) -> Int {
  claim result == 2 * least_margin + range_list(0, count).sum(bay => @kind_of(bay, count).width)

  var width = 2 * least_margin
  for bay in 0..count { width += @kind_of(bay, count).width }
  width
}

pub data Bay { kind: BayKind, width: Int, window: Int }

pub type Bays {
  pub readonly width: Width,
  pub readonly left_margin: Int,
  pub readonly all: List<Bay>,
  pub readonly right_margin: Int,
}
  // The bays and the margins add up to the house's width exactly.
  claim @left_margin + @all.sum(bay => bay.width) + @right_margin == @width
  // Nothing is squeezed to make that sum come out, and the facade isn't lopsided.
  claim 1 <= @all.size <= most_bays
  claim least_margin <= @left_margin <= @right_margin <= @left_margin + 1
  claim every bay in @all { bay.width >= bay.kind.width }
  claim every bay in @all { bay.kind.window <= bay.window <= bay.width - 100 }

fn count_bays(width: Width, rhythm: Rhythm, limit: BayLimit) -> BayLimit {
  claim result <= limit
  claim every count in 1..=result { rhythm.width_for(count) <= width }
  claim result == limit or rhythm.width_for(result + 1) > width

  var count = 1
  while count < limit and rhythm.width_for(count + 1) <= width { count += 1 }
  count
}

// Fits as many bays as there's room for, up to the limit. Spare width goes to the wall between the
// windows, and the windows only take some once no more bays may be added.
pub fn split(width: Width, rhythm: Rhythm, limit: BayLimit) -> Bays {
  claim result.width == width
  claim result.all.size == count_bays(width, rhythm, limit)
  claim every at, bay in result.all { bay.kind == rhythm.kind_of(at, result.all.size) }

  // Widening adds bays before it stretches windows.
  claim result.all.size == limit or rhythm.width_for(result.all.size + 1) > width
  claim every bay in result.all { bay.window == bay.kind.window or result.all.size == limit }

  count = count_bays(width, rhythm, limit)
  spare = width - rhythm.width_for(count)

  // The two margins together take one share, and whatever doesn't divide evenly.
  share = spare / (count + 1)
  stretch = if count == limit { share / 2 } else { 0 }
  var all = List<Bay>()
  for at in 0..count {
    invariant all.sum(bay => bay.width)
      == range_list(0, at).sum(bay => rhythm.kind_of(bay, count).width) + share * at

    kind = rhythm.kind_of(at, count)
    all.push(Bay { kind, width: kind.width + share, window: kind.window + stretch })
  }

  margins = 2 * least_margin + spare - share * count
  Bays { width, left_margin: margins / 2, all, right_margin: margins - margins / 2 }
}

pub proof fn widening_never_takes_a_bay_away(
  narrower: Width,
  wider: Width,
  rhythm: Rhythm,
  limit: BayLimit,
) {
  require narrower <= wider
  claim split(narrower, rhythm, limit).all.size <= split(wider, rhythm, limit).all.size
}

// Below its limit, a house that's widened either gains a bay or keeps every window as it was.
pub proof fn bays_come_before_stretching(
  narrower: Width,
  wider: Width,
  rhythm: Rhythm,
  limit: BayLimit,
) {
  require narrower <= wider

  spec before = split(narrower, rhythm, limit).all
  spec after = split(wider, rhythm, limit).all
  claim if before.size == after.size and after.size < limit {
    every at in 0..after.size { after[at].window == before[at].window }
  }
}

// How far a bay's left edge is from the house's.
pub fn Bays.left_of(self, bay: Size) -> Int {
  require bay <= @all.size

  @left_margin + @all[..bay].sum(each => each.width)
}
