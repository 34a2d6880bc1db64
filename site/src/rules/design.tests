import ./samples { Dials }
import ./shape { highest_rise, lowest_rise }

test "forms are kept in order, once each, and up to a limit" {
  var design = Design { forms: [] }
  design.add_form(900)
  design.add_form(400)
  design.add_form(900)
  expect design.forms == [400, 900]
  design.remove_form(400)
  for radius in 1000..1010 { design.add_form(radius) }
  expect design.forms == [900, 1000, 1001, 1002, 1003, 1004, 1005, 1006]
}

test "the mirror is never on over a lopsided shape" {
  var design = Design {}
  design.reshape(Preset.windward.shape())
  expect not design.is_mirrored
  design.set_mirrored(true)
  expect design.shape.is_symmetric()
}

test "a design reads back as it was saved, and one that breaks a limit doesn't read" {
  design = Design { pipe_length: 6400, forms: [450] }
  expect json.try_decode<Design>(json.encode(design)) == design
  expect json.try_decode<Design>(`{"pipe_length":0}`) is none
  expect json.try_decode<Design>(`{"forms":[600,600]}`) is none
  expect json.try_decode<Design>(`{"racking":{"fewest_tiers":6,"most_tiers":5}}`) is none
}

type Adjustment = shoulders(Roundness) | peak(Roundness) | mirror

test "roundness and the mirror keep the width, unless the peak can give way no further" (
  dials: Dials,
  pipe_length: PipeLength,
  adjustment: Adjustment,
) {
  var design = Design { shape: dials.shape(), is_mirrored: false, pipe_length }
  var asked = copy design.shape
  width = Sketch(design.shape, pipe_length).width
  match adjustment {
    :shoulders(roundness) => {
      design.round_shoulders(roundness)
      asked.shoulder_roundness = roundness
    }
    :peak(roundness) => {
      design.round_peak(roundness)
      asked.peak_roundness = roundness
    }
    :mirror => {
      design.set_mirrored(true)
      asked = asked.mirrored()
    }
  }

  expect design.shape == Shape { ..asked, rise: design.shape.rise }
  wider = Sketch(design.shape, pipe_length).width - width
  limit = if wider > 0.0 { highest_rise } else { lowest_rise }
  expect wider.abs() <= 0.001 or design.shape.rise.is_near(limit, 1e-6)
}

test "an older design is one piece, and a saved one keeps to the limits on what's bought" {
  older = json.try_decode<Design>(`{"pipe_length":6400}`) else panic("it didn't read")
  expect older.bought_length is none and older.sleeve == 200 and older.hoops == 10
  expect older.saw_cut == 0
  design = Design { bought_length: 5800, sleeve: 151, hoops: 37, saw_cut: 4 }
  expect json.try_decode<Design>(json.encode(design)) == design
  broken = each(
    `{"bought_length":1999}`,
    `{"sleeve":501}`,
    `{"hoops":0}`,
    `{"saw_cut":-1}`,
    `{"saw_cut":11}`,
  )
  expect json.try_decode<Design>(broken) is none
}
