fn pieces_of(runs: [Run]) -> List<Piece> {
  plan = mark_pipe(6000, [500, 1500], 2, runs) else panic("a form is missing")
  plan.pieces
}

test "each piece begins at the mark where the last one ended" {
  expect pieces_of([Run { to: 1000 }, Run { to: 5000, form: 1500 }, Run { to: 6000 }]) == [
    Piece { from: 0, to: 1000 },
    Piece { from: 1000, to: 5000, form: 1500 },
    Piece { from: 5000, to: 6000 },
  ]
}

test "a run with no length leaves no mark" {
  runs = [Run { to: 0 }, Run { to: 900, form: 500 }, Run { to: 900 }, Run { to: 6000, form: 1500 }]
  expect pieces_of(runs).map(piece => piece.length()) == [900, 5100]
}

test "a run stops at the end of the pipe" {
  expect pieces_of([Run { to: 6001, form: 1500 }]) == [Piece { from: 0, to: 6000, form: 1500 }]
}

test "pipe that's left over stays straight" {
  expect pieces_of([]) == [Piece { from: 0, to: 6000 }]
  expect pieces_of([Run { to: 5999, form: 500 }]).last() == Piece { from: 5999, to: 6000 }
}

test "a form that the farm hasn't got is refused" {
  expect mark_pipe(6000, [500, 1500], 2, [Run { to: 6000, form: 1000 }]) is none
}

test "an arc needs 80 mm, after it's been cut short by an earlier run or by the pipe's end" {
  expect pieces_of([Run { to: 1000 }, Run { to: 1080, form: 500 }])[1].length() == 80
  (from, to) = each((1000, 1079), (1000, 1000), (1000, 900), (5921, 6100))
  expect mark_pipe(6000, [500], 2, [Run { to: from }, Run { to, form: 500 }]) is none
}

test "one arc more than the grower allowed is refused" {
  runs = [Run { to: 1000, form: 500 }, Run { to: 2000, form: 500 }]
  expect mark_pipe(6000, [500], 2, runs)?.bend_count() == 2
  expect mark_pipe(6000, [500], 1, runs) is none
}
