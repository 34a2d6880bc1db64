// The design that's being worked on, and all that follows from it.
import ./rules/design { Design }
import ./rules/shelter { work_out }
import ./rules/sketch { Sketch }

pub var design = Design {}

pub live sketch = Sketch(@design.shape, @design.pipe_length)
pub live shelter = work_out(@design)
