// The numbers in a design that a grower types. All but Hoops are lengths, in whole millimeters.
import ./design { Design }
import ./geometry { Point }
import ./sections { longest_bought, most_hoops, shortest_bought }
import ./sketch { Sketch }

// The limits are those of the fields' types, except for the sketch's, where the pipe sets them.
pub table Measure | label: Str             | low: Int        | high: Int {
  pipe_length     | "Pipe length"          | 2000            | 15_000
  pipe_diameter   | "Pipe diameter"        | 10              | 80
  bought_length   | "Bought length"        | shortest_bought | longest_bought
  sleeve          | "Sleeve"               | 50              | 500
  hoops           | "Hoops"                | 1               | most_hoops
  saw_cut         | "Saw cut"              | 0               | 10
  width           | "Width"                | 100             | 100_000
  height          | "Height"               | 100             | 100_000
  rack_width      | "Rack width"           | 300             | 2000
  margin          | "Margin from the pipe" | 0               | 1000
  tier_height     | "Tier height"          | 150             | 1000
  leg_height      | "Leg height"           | 0               | 1200
  aisle_width     | "Aisle width"          | 300             | 2000
  headroom        | "Headroom"             | 500             | 2500
  opening         | "Sides open up to"     | 0               | 3000
  hem             | "Hem at each edge"     | 0               | 1000
}

pub fn Measure.is_length(self) -> Bool { self != :hoops }

// What it means to leave the field blank. Returns none if it needs a number.
pub fn Measure.blank(self) -> Str? {
  if self == :bought_length { "One piece" } else { none }
}

// Returns none if the field is blank.
pub fn Measure.read(self, design: Design) -> Int? {
  match self {
    :pipe_length => design.pipe_length
    :pipe_diameter => design.pipe_diameter
    :bought_length => design.bought_length
    :sleeve => design.sleeve
    :hoops => design.hoops
    :saw_cut => design.saw_cut
    :width => sketch_of(design).shown_width()
    :height => sketch_of(design).height.round().to_int_clamped()
    :rack_width => design.racking.rack_width
    :margin => design.racking.margin
    :tier_height => design.racking.tier_height
    :leg_height => design.racking.leg_height
    :aisle_width => design.racking.aisle_width
    :headroom => design.racking.headroom
    :opening => design.covering.opening
    :hem => design.covering.hem
  }
}

pub fn Measure.write(self, edit design: Design, number: Int) {
  require @low <= number <= @high

  match self {
    :pipe_length => design.pipe_length = number
    :pipe_diameter => design.pipe_diameter = number
    :bought_length => design.bought_length = number
    :sleeve => design.sleeve = number
    :hoops => design.hoops = number
    :saw_cut => design.saw_cut = number
    :width => design.pull(:right_foot, Point { x: F64(number) / 2.0 })
    :height => design.pull(:peak, Point { ..sketch_of(design).place_of(:peak), y: F64(number) })
    :rack_width => design.racking.rack_width = number
    :margin => design.racking.margin = number
    :tier_height => design.racking.tier_height = number
    :leg_height => design.racking.leg_height = number
    :aisle_width => design.racking.aisle_width = number
    :headroom => design.racking.headroom = number
    :opening => design.covering.opening = number
    :hem => design.covering.hem = number
  }
}

pub fn Measure.clear(self, edit design: Design) {
  match self {
    :bought_length => design.bought_length = none
    else => panic("this field can't be blank")
  }
}

fn sketch_of(design: Design) -> Sketch { Sketch(design.shape, design.pipe_length) }

// Reads "6400" or "6,400". Any other comma may be a decimal mark, so it's turned down.
pub fn whole_millimeters(typed: Str) -> Int? {
  text = typed.trim()
  number = try text.replace(",", "").to_int()
  if text.has(',') and text != number.with_commas() { none } else { number }
}
