test "each measure takes both of its limits, and changes no other" (
  measure: Measure,
  is_high: Bool,
) {
  var design = Design {}
  mm = if is_high { measure.high } else { measure.low }
  measure.write(edit design, mm)
  for other in Measure.all.filter(it => it is not :span | :height) {
    expect other.read(design) == (if other == measure { mm } else { other.read(Design {}) })
  }
}

expect whole_millimeters(" 6400 ") == 6400 and whole_millimeters("6,400") == 6400
expect whole_millimeters(each("", "6.4", "3,2", "6 m")) is none
