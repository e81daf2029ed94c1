// The symbol for each kind of fitting, and where its tag goes.
import ../rules/drawing { Fitting, Kind }
import ../rules/geometry { Area, Point }

// A shape is drawn round the origin, for a pipe that flows to the right. `reach` is how far it
// extends toward its tag, and one that doesn't turn is drawn the same whichever way its pipe runs.
pub data Shape {
  outline: Text,
  detail: Text = "",
  letters: Text = "",
  reach: Int = 15,
  turns: Bool = true,
}

const bow_tie = "M-12-8L12 8V-8L-12 8Z"
const circle = "M-16 0A16 16 0 0 1 16 0A16 16 0 0 1-16 0Z"

// It goes behind the ring of an unprotected break, which then stands out even without color.
pub const hazard = "M-20-20H20V20H-20Z"

pub fn shape(kind: Kind) -> Shape {
  match kind {
    :valve | :closed_valve => Shape { outline: bow_tie }
    :shutdown_valve => Shape { outline: "{bow_tie}M-8-27H8V-17H-8Z", detail: "M0 0V-17" }
    :control_valve => Shape { outline: "{bow_tie}M-10-17A10 10 0 0 1 10-17Z", detail: "M0 0V-17" }
    :relief_valve => Shape { outline: bow_tie, detail: "M0 0V-11L-5-14L5-18L-5-22L5-26" }
    :check_valve => Shape { outline: "M-9-8L9 0L-9 8Z", detail: "M9-9V9" }
    :flange => Shape { outline: "M-3-9H3V9H-3Z" }
    :insulating_joint => Shape { outline: "M-6-9H6V9H-6Z", detail: "M-1-9V9M1-9V9" }
    :meter => Shape { outline: "M-26-14H26V14H-26Z", detail: "M-20-14V14M20-14V14M-13-7L0 8L13-7" }
    :filter => Shape {
      outline: "M-20 0L0-20L20 0L0 20Z",
      detail: "M0-16V-8M0-4V4M0 8V16",
      reach: 20,
    }
    :heater => Shape {
      outline: "M-24 0A24 24 0 0 1 24 0A24 24 0 0 1-24 0Z",
      detail: "M-24 0H-14L-7-11L7 11L14 0H24",
      reach: 24,
    }
    :tie_in => Shape { outline: "M-20-11H10L22 0L10 11H-20Z" }
    :vent => Shape { outline: "M-14-5L14-10V10L-14 5Z", detail: "M19 0H31M18-7L27-13M18 7L27 13" }
    :analyzer => Shape { outline: circle, letters: "GC", turns: false }
    :boiler => Shape {
      outline: "M-40-18H40V18H-40Z",
      detail: "M0-11C3-4 9-1 8 5A8 7 0 0 1-8 5C-9 0-3-3 0-11Z",
      reach: 18,
      turns: false,
    }
    :tank => Shape {
      outline: "M-20-15H20A15 15 0 0 1 20 15H-20A15 15 0 0 1-20-15Z",
      detail: "M-34 4H34",
      turns: false,
    }
  }
}

// The baseline of a fitting's tag, measured from the fitting. That's the start of a tag beside an
// upright pipe, or the middle of one under a level pipe.
pub fn tag_offset(fitting: Fitting) -> Point {
  reach = shape(fitting.kind).reach
  if fitting.heading.is_upright {
    Point { x: reach + 7, y: 4 }
  } else {
    Point { x: 0, y: reach + 16 }
  }
}

// The room for a fitting's tag and the rating under it, measured from the fitting.
pub fn tag_area(fitting: Fitting) -> Area {
  offset = tag_offset(fitting)
  shift = if fitting.heading.is_upright { 26 } else { 0 }
  Area.around(Point { x: offset.x + shift, y: offset.y + 5 }, 58, 38)
}

// The room for a valve's set point, measured from the valve. It's over the actuator of one on a
// level pipe, and over the spring of one on an upright pipe.
pub fn set_point_area(fitting: Fitting) -> Area {
  middle = if fitting.heading.is_upright {
    Point { x: -48, y: -25 }
  } else {
    Point { x: 0, y: -40 }
  }

  Area.around(middle, 64, 14)
}
