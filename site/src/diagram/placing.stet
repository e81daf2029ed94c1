// Finds bare paper for each section's name, as near as it can to the pipe where it was named.
import ../rules/drawing { Fitting }
import ../rules/geometry { Area, Point, legs }
import ../rules/station { alder_fen }
import ./shapes { set_point_area, shape, tag_area }

const longest_text = 26
const label_height = 24

// A section's name, and the segments that it may point to, in order of preference.
pub data Wanted { name: Text, segments: List<Int> }

// A line is drawn from the label to `anchor`, which is on the section's pipe.
pub data Label { text: Text, anchor: Point, area: Area }

pub fn place(all_wanted: [Wanted]) -> List<Label> {
  var labels = List<Label>()
  for wanted in all_wanted { labels.push(next_label(wanted, labels)) }
  labels
}

fn next_label(wanted: Wanted, taken: [Label]) -> Label {
  number = taken.size + 1
  text = "{number}. {shortened(wanted.name)}"
  anchors = wanted.segments.map(middle_of)

  // A place close to any of the anchors is better than one far from the first.
  for tries in [400, nearest_first.size] {
    for anchor in anchors {
      area = free_area(anchor, nearest_first[..tries], width_of(text), taken) else continue
      return Label { text, anchor, area }
    }
  }

  // On a crowded drawing, the section's number goes on the pipe itself.
  Label {
    text: "{number}",
    anchor: anchors[0],
    area: Area.around(anchors[0], label_height, label_height),
  }
}

fn middle_of(segment: Int) -> Point {
  longest =
    legs(alder_fen.pipes[segment].points).max_by(leg => leg.length()) else panic("a pipe has a leg")
  longest.middle()
}

fn shortened(name: Str) -> Text {
  if name.char_count() <= longest_text { name } else { "{name.first_bytes(longest_text - 1)}…" }
}

// An estimate, which allows more for capitals and for the wide characters of East Asian scripts.
fn width_of(text: Str) -> Int {
  var width = 20
  for letter in text.chars {
    width += match letter {
      ' ' | '.' | '-' | 'i' | 'l' | 't' | 'f' | 'I' => 4
      'm' | 'w' | 'A'..='Z' => 11
      '\u{2e80}'..='\u{10ffff}' => 15
      else => 8
    }
  }

  width
}

fn free_area(anchor: Point, offsets: [Point], width: Int, taken: [Label]) -> Area? {
  for offset in offsets {
    area =
      Area.around(Point { x: anchor.x + offset.x, y: anchor.y + offset.y }, width, label_height)
    is_on_drawing = area.left > 14
      and area.top > 14
      and area.right < station.width - 14
      and area.bottom < station.height - 14
    if not is_on_drawing or taken.any(label => label.area.grown(4).overlaps(area)) { continue }
    if not inked.any(other => other.overlaps(area)) { return area }
  }

  none
}

// The places to try, which are a grid of 41 by 41 round the anchor.
const nearest_first = List
  .filled_by(41 * 41, i => Point { x: (i % 41 - 20) * 8, y: (i / 41 - 20) * 8 })
  .sorted_by(it => it.x * it.x + it.y * it.y)

const inked: List<Area> = alder_fen.pipes
    .flat_map(pipe => legs(pipe.points))
    .map(leg => leg.area().grown(12))
  + alder_fen.fittings.flat_map(areas_of)
  + alder_fen.fittings
    .filter(it => it.kind.has_set_point())
    .map(it => set_point_area(it).moved(it.at))
  + station.captions.map(((text, at)) => Area.around(at, 12 * text.size, 22))
  + [station.legend, station.title_block]

// The room that a fitting needs for its symbol and its pin, and for its tag and its rating.
fn areas_of(fitting: Fitting) -> List<Area> {
  [
    Area.around(fitting.at, if shape(fitting.kind).turns { 66 } else { 88 }, 66),
    tag_area(fitting).moved(fitting.at),
  ]
}

test "even with a section on every pipe, no name covers another or any part of the drawing" {
  labels =
    place(List.filled_by(alder_fen.pipes.size, i => Wanted { name: "Meter run", segments: [i] }))
  names = labels.filter(label => label.text.ends_with("Meter run"))
  expect labels.size == alder_fen.pipes.size and 20 < names.size < labels.size
  for position, label in names {
    expect not inked.any(area => area.overlaps(label.area))
    expect not names[..position].any(other => other.area.overlaps(label.area))
  }
}

expect place([Wanted { name: "Inlet, as far as the filter skid", segments: [0] }])[0].text
  == "1. Inlet, as far as the filt…"
