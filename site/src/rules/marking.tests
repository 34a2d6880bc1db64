import ./samples { Dials }

test "the runs end at the end of the pipe, with none to be cut short" (
  dials: Dials,
  pipe: PipeLength,
  forms: List<Radius>,
) {
  sketch = Sketch(dials.shape(), pipe)
  bends = choose_bends(sketch, forms, 7)[6] else return
  runs = runs_for(bends, sketch.width, pipe) else return
  expect runs.last()?.to == pipe
}
