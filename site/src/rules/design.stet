// All that the grower chooses. This is what's saved, shared and undone.
import json { Json }
import ./cover { Covering }
import ./geometry { Point }
import ./layout { Diameter, Racking, Tiers }
import ./order { SawCut }
import ./plan { PipeLength, Radius }
import ./pulling { Pull, is_as_wide, pulled, with_width }
import ./sections { BoughtLength, HoopCount, Sleeve, Stock }
import ./shape { Preset, Roundness, Shape }
import ./sketch { Handle, Sketch }

pub const most_forms = 8

pub type BendLimit = Int where 1 <= it <= 9

// The farm's forms, from the tightest up, with none listed twice.
pub type Forms = List<Radius> where it.size <= most_forms and is_rising(it)

fn is_rising(radii: [Radius]) -> Bool {
  radii.size < 2 or (radii[0] < radii[1] and is_rising(radii[1..]))
}

pub data Design is Json {
  shape: Shape = Preset.gothic.shape(),
  is_mirrored: Bool = true,
  pipe_length: PipeLength = 8000,
  pipe_diameter: Diameter = 32,
  bought_length: BoughtLength? = none,
  sleeve: Sleeve = 200,
  hoops: HoopCount = 10,
  saw_cut: SawCut = 0,
  forms: Forms = [300, 600, 1000, 1500, 2200],
  most_bends: BendLimit = 5,
  racking: Racking = Racking {},
  covering: Covering = Covering {},
} where shape.is_symmetric() or not is_mirrored

// Returns none if each hoop is one piece of pipe.
pub fn Design.stock(self) -> Stock? {
  Stock { bought_length: try @bought_length, sleeve: @sleeve, hoops: @hoops }
}

// Does nothing if the form is already there, or if the list is full.
pub fn Design.add_form(edit self, radius: Radius) {
  if @forms.has(radius) or @forms.size == most_forms { return }
  @forms = (@forms + [radius]).sorted()
}

pub fn Design.remove_form(edit self, radius: Radius) { @forms = @forms.filter(it => it != radius) }

pub fn Design.set_tiers(edit self, fewest: Tiers, most: Tiers) {
  @racking = Racking { ..@racking, fewest_tiers: fewest, most_tiers: most }
}

pub fn Design.pull(edit self, handle: Handle, to: Point) {
  claim if handle is :left_shoulder | :right_shoulder {
    is_as_wide(@shape, old @shape, @pipe_length)
  }

  claim @pipe_length == old @pipe_length

  @shape = pulled(@shape, @pipe_length, Pull { handle, to, is_mirrored: @is_mirrored })
}

// A lopsided shape turns the mirror off.
pub fn Design.reshape(edit self, shape: Shape) {
  @is_mirrored = @is_mirrored and shape.is_symmetric()
  @shape = shape
}

pub fn Design.start_from(edit self, preset: Preset) {
  @reshape(preset.shape())
  @is_mirrored = @shape.is_symmetric()
}

pub fn Design.set_mirrored(edit self, is_mirrored: Bool) {
  if is_mirrored { @reshape_between_feet(@shape.mirrored()) }
  @is_mirrored = is_mirrored
}

pub fn Design.round_shoulders(edit self, roundness: Roundness) {
  @reshape_between_feet(Shape { ..@shape, shoulder_roundness: roundness })
}

pub fn Design.round_peak(edit self, roundness: Roundness) {
  @reshape_between_feet(Shape { ..@shape, peak_roundness: roundness })
}

// The peak gives way, as far as it can, to keep the sketch's width.
fn Design.reshape_between_feet(edit self, shape: Shape) {
  if shape == @shape { return }
  @shape = with_width(shape, @pipe_length, Sketch(@shape, @pipe_length).width)
}
