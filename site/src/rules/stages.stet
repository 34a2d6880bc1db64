// Several rules ask what a grower would get by removing their widest forms, one after another. Each
// step of that is a stage. The first has just the tightest form, the second has the two tightest,
// and the last has them all. A stage has three kinds of marks:
//
// - Its fits follow the sketch as nearly as its forms can, with one for each limit on bends.
// - Its last fit is the one for the grower's own Most bends.
// - Its one-piece hoop is what the page would give a farm with those forms. That's the last fit,
//   unless one_piece.stet finds a clearly better one with fewer bends, or at an earlier stage.
//
// A stage holds only its fits, since they're the slow part and depend on no other stage.
import ./marking { are_for, fits_for }
import ./one_bend { OneBend }
import ./plan { PipeLength, Plan, Radius }
import ./shape { Shape }
import ./sketch { Sketch }

// `fits[0]` may have one bend, `fits[1]` two, and so on. One is none if these forms can't make it.
pub data Stage { forms: List<Radius>, fits: List<Plan?> }

pub fn Stage.new(shape: Shape, pipe: PipeLength, forms: [Radius], most_bends: Size) -> Stage {
  one_bends = one_bend_on_each(shape, pipe, forms)
  Stage { forms, fits: fits_for(one_bends, shape, pipe, forms, most_bends) }
}

pub fn Stage.last_fit(self) -> Plan? { @fits[@fits.size - 1] }

// Every stage of a farm with these forms, from the first. They share each form's single bend.
pub fn stages_for(
  shape: Shape,
  pipe: PipeLength,
  forms: [Radius],
  most_bends: Size,
) -> List<Stage> {
  claim result.size == forms.size
  claim every stage in result { are_for(stage.fits, pipe, most_bends) }
  claim every i, stage in result {
    spec one_bends = one_bend_on_each(shape, pipe, forms)[..i + 1]
    stage.forms == forms[..i + 1]
      and stage.fits == fits_for(one_bends, shape, pipe, forms[..i + 1], most_bends)
  }

  one_bends = one_bend_on_each(shape, pipe, forms)
  List.filled_by(forms.size, i => Stage {
    forms: forms[..i + 1],
    fits: fits_for(one_bends[..i + 1], shape, pipe, forms[..i + 1], most_bends),
  })
}

// A stage, and those before it, are just what a farm with none of the wider forms would have.
pub proof fn wider_forms_change_no_stage(
  shape: Shape,
  pipe: PipeLength,
  forms: [Radius],
  most_bends: Size,
  i: Int,
) {
  require 0 <= i < forms.size
  claim if stages_for(shape, pipe, forms, most_bends) returns all
      and Stage(shape, pipe, forms[..i + 1], most_bends) returns stage {
    stage == all[i]
  }

  claim if stages_for(shape, pipe, forms, most_bends) returns all
      and stages_for(shape, pipe, forms[..i], most_bends) returns earlier {
    earlier == all[..i]
  }
}

fn one_bend_on_each(shape: Shape, pipe: PipeLength, forms: [Radius]) -> List<OneBend> {
  claim result.size == forms.size
  claim every i, form in forms {
    identical(result[i], OneBend(Sketch(shape, pipe), pipe, form))
  }

  sketch = Sketch(shape, pipe)
  forms.map(form => OneBend(sketch, pipe, form))
}
