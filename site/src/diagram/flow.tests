import ../rules/coloring { spread }

// The inlet's segments are 0 to 5, and are 60, 40, 50, 50, 37 and 38 long.
test "color runs outward from its seed, against the flow too" {
  blank = spread(alder_fen.piping([]), [])
  named = spread(alder_fen.piping([]), ["G-100.3"])
  expect stroke(blank, named, 0) == Stroke { path: "M115 190L55 190", length: 60, lead: 90 }
  expect stroke(blank, named, 3) == Stroke { path: "M205 190L255 190", length: 50, lead: 50 }
}

test "when a boundary is lifted, color runs on from there at once" {
  held = spread(alder_fen.piping(["IJ-101"]), ["G-100.1"])
  freed = spread(alder_fen.piping([]), ["G-100.1"])
  expect stroke(held, held, 1) is none
  expect stroke(held, freed, 1)?.lead == 0 and stroke(held, freed, 2)?.lead == 40
}
