test "forms are kept in order, once each, and up to a limit" {
  var design = Design { forms: [] }
  design.add_form(900)
  design.add_form(400)
  design.add_form(900)
  expect design.forms == [400, 900]
  design.remove_form(400)
  for radius in 1000..1010 { design.add_form(radius) }
  expect design.forms == [900, 1000, 1001, 1002, 1003, 1004, 1005, 1006]
}

test "the mirror is never on over a lopsided shape" {
  var design = Design {}
  design.reshape(Preset.windward.shape())
  expect not design.is_mirrored
  design.set_mirrored(true)
  expect design.shape.is_symmetric()
}

test "a design reads back as it was saved, and one that breaks a limit doesn't read" {
  design = Design { pipe_length: 6400, forms: [450] }
  expect json.try_decode<Design>(json.encode(design)) == design
  expect json.try_decode<Design>(`{"pipe_length":0}`) is none
  expect json.try_decode<Design>(`{"forms":[600,600]}`) is none
  expect json.try_decode<Design>(`{"racking":{"fewest_tiers":6,"most_tiers":5}}`) is none
}
