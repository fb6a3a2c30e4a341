import ./luck { Luck }

fn edges(width: Int, widest: PanelWidth, spans: [Span], bleed: Bleed = 0) -> List<(Int, Int)> {
  panels = divide(width, widest, spans, bleed) else panic("too many panels")
  panels.map(panel => (panel.left, panel.right))
}

fn person(left: Int, right: Int) -> Span { Span { subject: :person, left, right } }

test "a banner that fits a panel is one, and a seam leaves at least 10 cm" {
  expect edges(3200, 320, []) == [(0, 3200)] and edges(3203, 321, []) == [(0, 3203)]
  expect edges(3203, 320, []) == [(0, 3120), (3100, 3203)]
}

test "a seam moves to the nearest clear place, by up to a quarter of a panel" {
  expect edges(1500, 100, [person(900, 980), person(980, 990)])[0] == (0, 1000)
  expect edges(1500, 100, [person(955, 981), person(915, 951)])[0] == (0, 930)
  expect edges(1500, 103, [person(760, 1011)])[0] == (0, 780)
  expect edges(1500, 103, [person(759, 1011)])[0] == (0, 1030)
}

test "a seam with nowhere to go says each kind of thing that it cuts, once" {
  spans = [
    Span { subject: :lettering, left: 0, right: 1500 },
    person(970, 990),
    person(975, 985),
    Span { subject: :dog, left: 900, right: 980 },
  ]

  cuts = divide(1500, 100, spans, 0)
    .map(panels => panels.map(panel => panel.cuts.map(it => it.name).join(" ")))
  expect cuts == ["person lettering", ""]
}

test "fifty panels are offered, and no more, counting those that moved seams add" {
  width = 49 * 280 + 300
  expect edges(width, 30, []).size == 50 and divide(width + 1, 30, [], 0) is none
  expect divide(width, 30, [person(275, 285)], 0) is none
  expect divide(width, 30, [], 1) is none
}

test "the outer panels take in the bleed, and still none is wider than the widest" {
  expect edges(3100, 320, [], bleed: 50) == [(-50, 3150)]
  expect edges(3101, 320, [], bleed: 50) == [(-50, 3020), (3000, 3151)]
  expect edges(1500, 100, [], bleed: 3) == [(-3, 990), (970, 1503)]
  expect edges(1920, 100, [], bleed: 30) == [(-30, 970), (950, 1950)]
  expect edges(1921, 100, [], bleed: 30) == [(-30, 970), (950, 1840), (1820, 1951)]
}

// The rules for seams in centimeters, trying one place at a time.
fn plain_seams(width: Int, widest: Int, spans: [Span], bleed: Int) -> List<Int> {
  var seams = List<Int>(), start = 0
  loop {
    bleed_on_left = if seams.is_empty() { bleed } else { 0 }
    if bleed_on_left + width - 10 * start + bleed <= 10 * widest { return seams }
    var furthest = start + widest - 2
    while bleed_on_left + 10 * (furthest + 2 - start) > 10 * widest { furthest -= 1 }
    while width - 10 * furthest < 100 { furthest -= 1 }
    start = furthest
    for move in reverse 0..=widest {
      place = 10 * (furthest - move)
      if 4 * move <= widest and spans.all(span => place <= span.left or span.right <= place) {
        start = furthest - move
      }
    }

    seams.push(start)
  }
}

fn crowd(luck: Luck, count: u8, width: Int) -> List<Span> {
  List.filled_by(count, at => {
    left = luck.at(at).between(0, width)
    person(left, left + luck.at(at).about("width").between(1, 200))
  })
}

fn seams_of(panels: [Panel]) -> List<Int> { panels[1..].map(panel => panel.left) }

test "the seams are those of a plain search" (luck: Luck, count: u8) {
  (width, widest) = (luck.about("width").between(1, 16_000), luck.about("panel").between(30, 150))
  spans = crowd(luck, count, width)
  for bleed in [0, luck.about("bleed").between(1, 50)] {
    seams = plain_seams(width, widest, spans, bleed)
    found = divide(width, widest, spans, bleed).map(panels => seams_of(panels))
    expect found == if seams.size < 50 { some(seams.map(seam => 10 * seam)) } else { none }
  }
}

test "a bleed moves no seam, unless a panel would be too wide" (
  luck: Luck,
  count: u8,
  bleed: Bleed,
) {
  (width, widest) = (luck.about("width").between(1, 8000), luck.about("panel").between(30, 150))
  spans = crowd(luck, count, width)
  var widened = divide(width, widest, spans, 0) else panic("too many panels")
  widened[0].left -= bleed
  widened[widened.size - 1].right += bleed
  has_room = widened.all(panel => panel.width() <= 10 * widest)
  expect (divide(width, widest, spans, bleed) == widened) == has_room
}
