// The rules know only which segments share a joint. These tests check that the drawing shows the
// same.
import ./coloring { spread }
import ./geometry { Leg, legs }
import ./made_up

fn colored_from(seed: Str, boundaries: [Text]) -> List<Text> {
  spread(alder_fen.piping(boundaries), [seed])
    .members(0)
    .map(index => alder_fen.pipes[index].segment.id)
}

test "tags and segment ids are unique" {
  expect Set.of(alder_fen.fittings.map(it => it.tag)).size == alder_fen.fittings.size
  expect Set.of(alder_fen.pipes.map(it => it.segment.id)).size == alder_fen.pipes.size
}

test "with no boundaries, one color fills the station" {
  expect colored_from("G-100.1", []).size == alder_fen.pipes.size
}

test "three pipes meet at every junction" {
  for at in alder_fen.junctions {
    expect alder_fen.pipes.count(pipe => pipe.segment.ends_at(:junction(at))) == 3
  }
}

// The rules take a boundary to have two sides, and a valve's inlet to be the pipe that runs to it.
test "one pipe runs to each fitting that can be a boundary, and one runs from it" {
  for it in alder_fen.fittings.filter(it => it.kind.can_be_boundary) {
    expect alder_fen.pipes.count(pipe => pipe.segment.to == :fitting(it.tag)) == 1
    expect alder_fen.pipes.count(pipe => pipe.segment.from == :fitting(it.tag)) == 1
  }
}

test "every leg runs across or down the drawing" {
  for leg in alder_fen.pipes.flat_map(pipe => legs(pipe.points)) {
    expect (leg.from.x == leg.to.x) != (leg.from.y == leg.to.y)
  }
}

test "pipes touch on paper exactly where they're joined, apart from the two crossings" {
  piping = alder_fen.piping([])
  var exceptions = List<Text>()
  for b, second in alder_fen.pipes {
    for a, first in alder_fen.pipes[..b] {
      touches = legs(first.points)
        .any(leg => legs(second.points).any(other => leg.area().overlaps(other.area())))
      if touches != piping.joins(a, b) {
        exceptions.push("{first.segment.id} and {second.segment.id}")
      }
    }
  }

  expect exceptions == ["G-202.3 and D-203.2", "G-302.4 and V-701.2"]
  expect alder_fen.crossings() == [Point { x: 480, y: 250 }, Point { x: 945, y: 270 }]
}

test "the drain's color passes over filter B without entering it" {
  expect colored_from("D-205.1", ["HV-205", "HV-206"]) == ["D-203.2", "D-204.2", "D-205.1"]
}

test "meter run B's color passes under run A's vent without entering it" {
  expect colored_from("G-302.3", ["HV-303", "HV-304", "HV-305", "HV-307"])
    == ["G-302.2", "G-302.3", "G-302.4", "G-302.5", "G-303.2", "V-702.1"]
}

test "a fitting faces the way that its line flows" {
  headings =
    ["TP-100", "NRV-301", "PCV-501", "NRV-601"].filter_map(tag => alder_fen.fitting(tag)?.heading)
  expect headings == [:east, :south, :west, :north]
}

// The rules take a line's word for being a bypass, so no proof would miss one that lost its mark.
test "a line is marked as a bypass just if it's called a bypass or a crossover" {
  for line in alder_fen.lines {
    expect line.is_bypass
      == ["bypass", "crossover"].any(word => line.service.lower_ascii().contains(word))
  }
}

// The rules look for a boundary at the far end of each segment, and would miss one at a line's
// start.
test "every bypass leaves and rejoins the pipe at a junction" {
  for line in alder_fen.lines.filter(it => it.is_bypass) {
    expect line.stops.first() is some(:tee(_)) and line.stops.last() is some(:tee(_))
  }
}

test "a boundary can go at every valve, flange and insulating joint, and nowhere else" {
  for it in alder_fen.fittings {
    (letters, _) = it.tag.cut('-')
    expect it.kind.can_be_boundary
      == ["HV", "ESD", "SSV", "PCV", "TCV", "NRV", "PSV", "FL", "IJ"].has(letters)
  }
}

test "just the relief and shutdown valves have a set point" {
  expect alder_fen.fittings.filter(it => it.kind.has_set_point()).map(it => it.tag)
    == made_up.settable
}

test "the segments cover the whole length of every line" {
  for index, line in alder_fen.lines {
    points = line.stops.map(stop => match stop {
      :fitting(it) => it.at
      :tee(at) | :bend(at) => at
    })

    expect alder_fen.pipes.filter(it => it.line == index).flat_map(it => legs(it.points))
      == legs(points)
  }
}
