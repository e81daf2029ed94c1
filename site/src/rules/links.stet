// Describes the bypasses between sections in the drawing's own terms.
import ./bypasses { Bypass }
import ./coloring { Coloring }
import ./drawing { Drawing, Pipe }
import ./piping { is_open_route }

// A valve or a flange along a route, where a boundary is or could be.
pub data Gate { key tag: Text, is_on_bypass: Bool }

// An open link has no boundary, so colors run into each other along it. A line that's drawn as a
// bypass is reported even after it has a boundary, since opening its valve still joins the
// sections.
pub data Link {
  key route: List<Int>,
  sections: List<Int>,
  is_open: Bool,
  bypass_lines: List<Text>,
  gates: List<Gate>,
}

// The open links are the bypasses that were found, with their routes and sections, and no others.
pub spec fn reports_all(found: [Bypass], links: [Link]) -> Bool {
  found.size <= links.size
    and (every i, bypass in found {
      links[i].is_open
        and links[i].route == bypass.route
        and links[i].sections == [bypass.from, bypass.to]
    })
    and (every i in found.size..links.size { not links[i].is_open })
}

// Any two sections whose colors meet have an open link.
pub spec fn reports_open(coloring: Coloring, links: [Link]) -> Bool {
  every to in 0..coloring.seeds.size {
    every from in 0..to {
      if bypasses.colors_meet(coloring, from, to) {
        any link in links {
          link.is_open and link.sections.has(from) and link.sections.has(to)
        }
      }
    }
  }
}

// The link is an unbroken route between the pipes where two sections were named, whose colors meet.
pub spec fn is_traced(coloring: Coloring, link: Link) -> Bool {
  link.sections.size == 2
    and link.sections[0] < link.sections[1]
    and bypasses.colors_meet(coloring, link.sections[0], link.sections[1])
    and is_open_route(coloring.piping, link.route)
    and coloring.is_seed(link.route[0], link.sections[0])
    and coloring.is_seed(link.route[link.route.size - 1], link.sections[1])
}

pub spec fn runs_into_boundary(coloring: Coloring, pipe: Pipe, line: Int) -> Bool {
  pipe.line == line and pipe.segment.to is :fitting(tag) and coloring.piping.boundaries.has(tag)
}

// The line is drawn as a bypass, runs into a boundary, and has pipe in two different sections.
pub spec fn is_bounded_bypass(drawing: Drawing, coloring: Coloring, line: Int) -> Bool {
  drawing.lines[line].is_bypass
    and (any pipe in drawing.pipes { runs_into_boundary(coloring, pipe, line) })
    and (any a, first in drawing.pipes {
      any b, second in drawing.pipes {
        first.line == line
          and second.line == line
          and coloring.owner(a) is not none
          and coloring.owner(b) is not none
          and coloring.owner(a) != coloring.owner(b)
      }
    })
}

// The link has the line's name, just its pipe, and just the sections that have some of that pipe.
pub spec fn describes_line(drawing: Drawing, coloring: Coloring, line: Int, link: Link) -> Bool {
  not link.is_open
    and link.bypass_lines == [drawing.lines[line].service]
    and (every i in link.route {
      0 <= i < drawing.pipes.size and drawing.pipes[i].line == line
    })
    and (every i, pipe in drawing.pipes {
      if pipe.line == line { link.route.has(i) }
    })
    and (every i in link.route {
      if coloring.owner(i) is some(section) { link.sections.has(section) }
    })
    and (every section in link.sections {
      any i in link.route { coloring.owner(i) == section }
    })
}

// Every bypass line that joins sections across a boundary has a link.
pub spec fn reports_bounded(drawing: Drawing, coloring: Coloring, links: [Link]) -> Bool {
  every line in 0..drawing.lines.size {
    if is_bounded_bypass(drawing, coloring, line) {
      any link in links { describes_line(drawing, coloring, line, link) }
    }
  }
}

// The link isn't a false alarm.
pub spec fn is_real(drawing: Drawing, coloring: Coloring, link: Link) -> Bool {
  if link.is_open { return is_traced(coloring, link) }
  any line in 0..drawing.lines.size {
    is_bounded_bypass(drawing, coloring, line) and describes_line(drawing, coloring, line, link)
  }
}

pub fn find(drawing: Drawing, coloring: Coloring) -> List<Link> {
  claim if bypasses.find(coloring) returns found { reports_all(found, result) }
  claim reports_open(coloring, result)
  claim reports_bounded(drawing, coloring, result)
  claim every link in result { is_real(drawing, coloring, link) }

  var links = bypasses.find(coloring).map(bypass => open_link(drawing, coloring, bypass))
  for index, line in drawing.lines {
    if line.is_bypass and bounded_link(drawing, coloring, index) is some(link) { links.push(link) }
  }

  links
}

fn open_link(drawing: Drawing, coloring: Coloring, bypass: Bypass) -> Link {
  claim result.is_open
    and result.route == bypass.route
    and result.sections == [bypass.from, bypass.to]

  route = bypass.route
  var gates = List<Gate>(), bypass_lines = List<Text>()
  for step in 1..route.size {
    :fitting(tag) = coloring.piping.joint_between(route[step - 1], route[step]) else continue
    if drawing.fitting(tag)?.kind.can_be_boundary != true { continue }
    line = drawing.line_of(route[step])
    gates.push(Gate { tag, is_on_bypass: line.is_bypass })
    if line.is_bypass and not bypass_lines.has(line.service) { bypass_lines.push(line.service) }
  }

  Link { route, sections: [bypass.from, bypass.to], is_open: true, bypass_lines, gates }
}

fn bounded_link(drawing: Drawing, coloring: Coloring, line: Int) -> Link? {
  require 0 <= line < drawing.lines.size and drawing.lines[line].is_bypass
  claim (result is not none) == is_bounded_bypass(drawing, coloring, line)
  claim if result is some(link) { describes_line(drawing, coloring, line, link) }

  var route = List<Int>(), sections = List<Int>(), gates = List<Gate>()
  for index, pipe in drawing.pipes {
    invariant gates.is_empty()
      == (every i in 0..index { not runs_into_boundary(coloring, drawing.pipes[i], line) })
    invariant sections.size < 2 or sections[0] != sections[1]

    if pipe.line != line { continue }
    route.push(index)
    if coloring.owner(index) is some(section) and not sections.has(section) {
      sections.push(section)
    }

    if pipe.segment.to is :fitting(tag) and coloring.piping.boundaries.has(tag) {
      gates.push(Gate { tag, is_on_bypass: true })
    }
  }

  if sections.size < 2 or gates.is_empty() { return none }
  Link { route, sections, is_open: false, bypass_lines: [drawing.lines[line].service], gates }
}

pub spec fn has_open_link(all_links: [Link], position: Int) -> Bool {
  any link in all_links { link.is_open and link.sections.has(position) }
}

pub proof fn a_way_out_is_linked(coloring: Coloring, all_links: [Link], position: Int) {
  require reports_open(coloring, all_links) and bypasses.has_way_out(coloring, position)
  claim has_open_link(all_links, position)

  // Color never stops short of a boundary, so a way out leads into another color.
  prove every a in 0..coloring.piping.segments.size {
    every b in 0..coloring.piping.segments.size {
      if coloring.piping.joins(a, b) and coloring.owner(a) == position {
        coloring.piping.joins(b, a)
          and coloring.owner(b) is some(other)
          and bypasses.colors_meet(coloring, position, other)
          and bypasses.colors_meet(coloring, other, position)
      }
    }
  }
}
