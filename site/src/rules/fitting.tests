import ./samples { Dials }
import ./shape { Preset }

fn forms_chosen(preset: Preset, forms: [Radius], most_bends: Size) -> List<Radius>? {
  choose_bends(Sketch(preset.shape(), 6283), forms, most_bends)[most_bends - 1]
    ?.map(bend => bend.form)
}

test "a half circle is bent on the form that's nearest to its own radius" {
  forms = forms_chosen(:round, [500, 1950, 3000], 9) else panic("there's no fit")
  expect forms.all(form => form == 1950)
}

test "a gable has a tight bend at each eave and at the ridge" {
  expect forms_chosen(:gable, [300, 2000], 3) == some([300, 300, 300])
}

test "there's no fit with no forms, or with forms that are all too gentle" {
  expect forms_chosen(:round, [], 9) is none
  expect forms_chosen(:round, [2500], 9) is none
}

test "there are never more bends than were allowed" (dials: Dials, allowed: u8) {
  most_bends = Int(allowed) % 10
  choices = choose_bends(Sketch(dials.shape(), 6000), [300, 1500], most_bends)
  expect choices.size == most_bends
  for i, choice in choices {
    if choice is some(bends) { expect bends.size <= i + 1 }
  }
}
