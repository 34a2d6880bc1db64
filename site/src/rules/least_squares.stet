// Finds the numbers that come nearest to meeting some wishes, each of which is about a sum of them.

// How many times the limits that matter are guessed again, before the answer is taken as it is.
const most_guesses = 12

// `factor` times the unknown at `index`.
pub data Term { index: Size, factor: F64 }

// The terms should add up to `goal`, or for a limit, to at least that. The cost of missing is
// `weight` times the square of the miss.
pub data Wish { terms: List<Term>, goal: F64, weight: F64 }

fn Wish.is_short(self, unknowns: [F64]) -> Bool {
  @terms.sum(term => term.factor * unknowns[term.index]) < @goal
}

// Each unknown has to be in some wish, in a way that settles it.
pub fn least_cost(count: Size, wishes: [Wish], limits: [Wish]) -> List<F64> {
  var always = Equations(count)
  for wish in wishes { always.add(wish) }

  // A limit that's broken is taken as one more wish. It stays a little short while it matters.
  var unknowns = List.filled(count, 0.0), broken = limits.map(limit => limit.is_short(unknowns))
  var equations = Equations(count)
  for _ in 0..most_guesses {
    equations.cells.copy_from(always.cells)
    for i, limit in limits {
      if broken[i] { equations.add(limit) }
    }

    unknowns = equations.solve()
    still_broken = limits.map(limit => limit.is_short(unknowns))
    if still_broken == broken { break }
    broken = still_broken
  }

  unknowns
}

// One for each unknown, saying that the cost is level along it. Each row ends with its goal. The
// cells would be the same on both sides of the diagonal, so those below it are left at 0.
data Equations { count: Size, cells: List<F64> }

fn Equations.new(count: Size) -> Equations {
  Equations { count, cells: List.filled(count * (count + 1), 0.0) }
}

fn Equations.add(edit self, wish: Wish) {
  for term in wish.terms {
    (row, pull) = (term.index * (@count + 1), wish.weight * term.factor)
    for other in wish.terms {
      if other.index >= term.index { @cells[row + other.index] += pull * other.factor }
    }

    @cells[row + @count] += pull * wish.goal
  }
}

// Gauss's elimination. Equations of this kind never need their rows swapped.
fn Equations.solve(edit self) -> List<F64> {
  width = @count + 1
  for pivot in 0..@count {
    for row in pivot + 1..@count {
      share = @cells[pivot * width + row] / @cells[pivot * width + pivot]
      if share == 0.0 { continue }
      for column in row..width {
        @cells[row * width + column] -= share * @cells[pivot * width + column]
      }
    }
  }

  var unknowns = List.filled(@count, 0.0)
  for row in reverse 0..@count {
    var rest = @cells[row * width + @count]
    for column in row + 1..@count { rest -= @cells[row * width + column] * unknowns[column] }
    unknowns[row] = rest / @cells[row * width + row]
  }

  unknowns
}
