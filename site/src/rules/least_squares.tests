const x = Term { index: 0, factor: 1.0 }
const y = Term { index: 1, factor: 1.0 }

// On their own, these give x = 1 and y = 2.
const wishes: List<Wish> = [
  Wish { terms: [x], goal: 1.0, weight: 1.0 },
  Wish { terms: [y], goal: 2.0, weight: 3.0 },
]

fn rounded(unknowns: [F64]) -> Text { unknowns.map(it => it.to_fixed(3)).join(" ") }

test "wishes that clash share the miss by their weights" {
  sum = Wish { terms: [x, y], goal: 10.0, weight: 1.0 }
  expect rounded(least_cost(2, wishes + [sum], [])) == "4.000 3.000"
}

test "a limit only counts where it would be broken" {
  (goal, expected) = each((2.5, "1.000 2.000"), (7.0, "4.000 3.000"))
  expect rounded(least_cost(2, wishes, [Wish { terms: [x, y], goal, weight: 1e9 }])) == expected
}
