// Places on the drawing, whose origin is its top left corner.

pub data Point { x: Int, y: Int }

// Pipes run only across or down the drawing, so distances are measured that way too.
pub fn Point.distance_to(self, other: Point) -> Int { (@x - other.x).abs() + (@y - other.y).abs() }

// The point that's `length` along the way to another in the same row or column.
pub fn Point.toward(self, other: Point, length: Int) -> Point {
  Point {
    x: @x + (other.x - @x).clamp(-length, length),
    y: @y + (other.y - @y).clamp(-length, length),
  }
}

// A rectangle, which includes its edges.
pub data Area { left: Int, top: Int, right: Int, bottom: Int }

pub fn Area.around(middle: Point, width: Int, height: Int) -> Area {
  (left, top) = (middle.x - width / 2, middle.y - height / 2)
  Area { left, top, right: left + width, bottom: top + height }
}

pub fn Area.width(self) -> Int { @right - @left }
pub fn Area.height(self) -> Int { @bottom - @top }

pub fn Area.grown(self, margin: Int) -> Area {
  Area {
    left: @left - margin,
    top: @top - margin,
    right: @right + margin,
    bottom: @bottom + margin,
  }
}

pub fn Area.moved(self, offset: Point) -> Area {
  Area {
    left: @left + offset.x,
    top: @top + offset.y,
    right: @right + offset.x,
    bottom: @bottom + offset.y,
  }
}

pub fn Area.include(edit self, point: Point) {
  (@left, @right) = (min(@left, point.x), max(@right, point.x))
  (@top, @bottom) = (min(@top, point.y), max(@bottom, point.y))
}

pub fn Area.overlaps(self, other: Area) -> Bool {
  @left <= other.right and other.left <= @right and @top <= other.bottom and other.top <= @bottom
}

pub fn Area.holds(self, other: Area) -> Bool {
  @left <= other.left and other.right <= @right and @top <= other.top and other.bottom <= @bottom
}

// A straight part of a pipe.
pub data Leg { from: Point, to: Point }

pub fn legs(points: [Point]) -> List<Leg> {
  List.filled_by(points.size - 1, i => Leg { from: points[i], to: points[i + 1] })
}

pub fn Leg.length(self) -> Int { @from.distance_to(@to) }
pub fn Leg.is_upright(self) -> Bool { @from.x == @to.x }
pub fn Leg.middle(self) -> Point { @from.toward(@to, @length() / 2) }

pub fn Leg.area(self) -> Area {
  Area {
    left: min(@from.x, @to.x),
    top: min(@from.y, @to.y),
    right: max(@from.x, @to.x),
    bottom: max(@from.y, @to.y),
  }
}

pub table Heading | degrees: Int | is_upright: Bool {
  east            | 0            | false
  south           | 90           | true
  west            | 180          | false
  north           | 270          | true
}

pub fn Leg.heading(self) -> Heading {
  if @is_upright() {
    return if @to.y > @from.y { :south } else { :north }
  }

  if @to.x > @from.x { :east } else { :west }
}
