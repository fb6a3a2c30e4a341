// Divides the banner into panels for a printer. Places are in millimeters from its left edge,
// where it's trimmed.
import ./banner { Bleed, PanelWidth }

pub const most_panels = 50

// How far a panel runs past its seam, to go under the next.
const overlap = 20

// How much of the banner a seam has to leave on its right.
const least_rest = 100

// What a seam shouldn't cut.
pub table Subject | label: Str {
  person          | "a person"
  dog             | "a dog"
  basket          | "a basket"
  lettering       | "a sign's lettering"
}

// Where a subject is on the paper, in millimeters.
pub data Span { subject: Subject, left: Int, right: Int }

fn Span.is_cut_at(self, place: Int) -> Bool { @left < place < @right }

// A panel's left edge is a seam, unless it's the first. `cuts` is what the seam at its other end
// goes through.
pub data Panel { left: Int, right: Int, cuts: List<Subject> = [] }

pub fn Panel.width(self) -> Int { @right - @left }

// The first and the last take in the bleed, which counts toward their widths, since it's printed
// too. Gives none if the banner would take too many.
pub fn divide(width: Int, widest: PanelWidth, spans: [Span], bleed: Bleed) -> List<Panel>? {
  require width > 0
  claim if result is some(panels) {
    panels.size <= 50
      and make_up(panels, width, widest, bleed)
      and every at in 1..panels.size { has_good_seam(panels[at - 1], width, widest, spans, bleed) }
  }

  // Fifty panels are enough for this much, however far their seams have to move.
  spec lead = (bleed + 9) / 10 * 10  // What the bleed costs the first seam, at a whole centimeter.
  claim if lead + width + bleed <= 49 * 10 * (widest - widest / 4 - 2) + 10 * widest {
    result is not none
  }

  var panels = List<Panel>(), left: Int = -bleed
  right = width + bleed
  while right - left > 10 * widest {
    // Each seam so far has come most of a panel's width, unless it's the last.
    invariant lead + left >= panels.size * 10 * (widest - widest / 4 - 2)
      or right - left <= 10 * widest

    if panels.size + 1 == most_panels { return none }
    furthest = min(left + 10 * widest - overlap, width - least_rest) / 10 * 10
    seam = clear_place(furthest, furthest - 10 * (widest / 4), spans) else furthest
    panels.push(Panel { left, right: seam + overlap, cuts: cut_at(seam, spans) })
    left = seam
  }

  panels.push(Panel { left, right })
  panels
}

// The rightmost whole centimeter between these two where nothing is cut.
fn clear_place(furthest: Int, nearest: Int, spans: [Span]) -> Int? {
  require furthest % 10 == 0 and 0 <= nearest <= furthest
  claim if result is some(place) {
    nearest <= place <= furthest and place % 10 == 0 and not cuts_anything(place, spans)
  }

  claim every place in (result else nearest - 1) + 1..=furthest {
    place % 10 != 0 or cuts_anything(place, spans)
  }

  var place = furthest
  while place >= nearest {
    in_the_way = spans.first_where(span => span.is_cut_at(place)) else return place
    place = in_the_way.left.floor_div(10) * 10
  }

  none
}

fn cut_at(place: Int, spans: [Span]) -> List<Subject> {
  claim every subject: Subject { result.has(subject) == cuts_one(place, spans, subject) }

  Subject.all.filter(
    subject => spans.any(span => span.subject == subject and span.is_cut_at(place))
  )
}

// Laid together, the panels run from one edge of the bleed to the other. Each runs 2 cm under the
// next, from a seam at a whole centimeter of the banner, and none is too wide, even with its bleed.
spec fn make_up(panels: [Panel], width: Int, widest: Int, bleed: Int) -> Bool {
  panels.size >= 1
    and panels[0].left == -bleed
    and panels[panels.size - 1].right == width + bleed
    and panels[panels.size - 1].cuts.is_empty()
    and (every at in 1..panels.size {
      panels[at - 1].right == panels[at].left + 20
        and panels[at].left % 10 == 0
        and 0 < panels[at].left < width
    })
    and every panel in panels { 0 < panel.right - panel.left <= 10 * widest }
}

// The seam is needed, and is as far right as it can be without cutting anything. It only cuts
// something if it has nowhere to move, and then the panel says just what.
spec fn has_good_seam(panel: Panel, width: Int, widest: Int, spans: [Span], bleed: Int) -> Bool {
  seam = panel.right - 20
  furthest = 10 * min((panel.left + 10 * widest) / 10 - 2, width / 10 - 10)
  is_stuck = cuts_anything(seam, spans)
  width + bleed - panel.left > 10 * widest
    and panel.left < seam <= furthest
    and 4 * (furthest - seam) <= 10 * widest
    and (not is_stuck or seam == furthest)
    and (every place in 0..=furthest {
      if place % 10 == 0 and 4 * (furthest - place) <= 10 * widest and (is_stuck or place > seam) {
        cuts_anything(place, spans)
      }
    })
    and every subject: Subject { panel.cuts.has(subject) == cuts_one(seam, spans, subject) }
}

spec fn cuts_anything(place: Int, spans: [Span]) -> Bool {
  any span in spans { span.left < place < span.right }
}

spec fn cuts_one(place: Int, spans: [Span], subject: Subject) -> Bool {
  any span in spans { span.subject == subject and span.left < place < span.right }
}
