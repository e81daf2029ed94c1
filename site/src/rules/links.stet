// Describes the bypasses between sections in the drawing's own terms.
import ./bypasses { Bypass }
import ./coloring { Coloring }
import ./drawing { Drawing }

// A valve or a flange along a route, where a boundary is or could be.
pub data Gate { key tag: Text, is_on_bypass: Bool }

// An open link has no boundary, so colors run into each other along it. A line that's drawn as a
// bypass is reported even after it has a boundary, since opening its valve still joins the
// sections.
pub data Link {
  key route: List<Int>,
  sections: List<Int>,
  is_open: Bool,
  bypass_lines: List<Text>,
  gates: List<Gate>,
}

// Every bypass that's found is in the list, with its route and its two sections.
pub spec fn reports_all(found: [Bypass], links: [Link]) -> Bool {
  found.size <= links.size
    and (every i, bypass in found {
      links[i].is_open
        and links[i].route == bypass.route
        and links[i].sections == [bypass.from, bypass.to]
    })
}

pub fn find(drawing: Drawing, coloring: Coloring) -> List<Link> {
  claim if bypasses.find(coloring) returns found { reports_all(found, result) }

  var links = bypasses.find(coloring).map(bypass => open_link(drawing, coloring, bypass))
  for index, line in drawing.lines {
    if line.is_bypass and bounded_link(drawing, coloring, index) is some(link) { links.push(link) }
  }

  links
}

fn open_link(drawing: Drawing, coloring: Coloring, bypass: Bypass) -> Link {
  route = bypass.route
  var gates = List<Gate>(), bypass_lines = List<Text>()
  for step in 1..route.size {
    :fitting(tag) = coloring.piping.joint_between(route[step - 1], route[step]) else continue
    if drawing.fitting(tag)?.kind.can_be_boundary != true { continue }
    line = drawing.line_of(route[step])
    gates.push(Gate { tag, is_on_bypass: line.is_bypass })
    if line.is_bypass and not bypass_lines.has(line.service) { bypass_lines.push(line.service) }
  }

  Link { route, sections: [bypass.from, bypass.to], is_open: true, bypass_lines, gates }
}

fn bounded_link(drawing: Drawing, coloring: Coloring, line: Int) -> Link? {
  var route = List<Int>(), sections = List<Int>(), gates = List<Gate>()
  for index, pipe in drawing.pipes {
    if pipe.line != line { continue }
    route.push(index)
    if coloring.owner(index) is some(section) and not sections.has(section) {
      sections.push(section)
    }

    if pipe.segment.to is :fitting(tag) and coloring.piping.boundaries.has(tag) {
      gates.push(Gate { tag, is_on_bypass: true })
    }
  }

  if sections.size < 2 or gates.is_empty() { return none }
  Link { route, sections, is_open: false, bypass_lines: [drawing.lines[line].service], gates }
}
