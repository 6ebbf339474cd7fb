// Points and triangles, on a grid of billionths of the user's unit of length.
import ./billionths

// A billion units either way. Within that, a cross product of two sides fits in an i128.
pub const max_coordinate = billionths.one * billionths.one

pub type Coordinate = Int where -max_coordinate <= it <= max_coordinate
pub data Point { x: Coordinate, y: Coordinate, z: Coordinate }

// Its corners run anticlockwise, seen from the side that it faces. `line` is where its file has it.
pub data Triangle { a: Point, b: Point, c: Point, line: Int }

pub fn Point.text(self) -> Text {
  "({billionths.text(@x)}, {billionths.text(@y)}, {billionths.text(@z)})"
}

// A side of a triangle, in the direction that the triangle's corners run.
pub data Edge { from: Point, to: Point }

pub fn Edge.reversed(self) -> Edge { Edge { from: @to, to: @from } }

pub fn Triangle.edges(self) -> [Edge; 3] {
  [Edge { from: @a, to: @b }, Edge { from: @b, to: @c }, Edge { from: @c, to: @a }]
}

// Returns true if two corners are the same point.
pub fn Triangle.is_collapsed(self) -> Bool { @a == @b or @b == @c or @c == @a }
