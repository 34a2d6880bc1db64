test "each measure takes both of its limits, and changes no other" (
  measure: Measure,
  is_high: Bool,
) {
  var design = Design {}
  limit = if is_high { measure.high } else { measure.low }
  measure.write(edit design, limit)
  for other in Measure.all.filter(it => it is not :width | :height) {
    expect other.read(design)
      == (if other == measure { some(limit) } else { other.read(Design {}) })
  }
}

test "a measure that may be blank is cleared, with no other" {
  measure = each(Measure.all.filter(it => it.blank() is not none))
  var design = Design {}
  measure.write(edit design, measure.low)
  measure.clear(edit design)
  expect measure.read(design) is none and design == Design {}
}

expect whole_millimeters(" 6400 ") == 6400 and whole_millimeters("6,400") == 6400
expect whole_millimeters(each("", "6.4", "3,2", "6 m")) is none
