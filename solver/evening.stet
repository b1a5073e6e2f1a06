// Rewrites equations so that the search often has fewer candidates to try.
//
// The search steers by the sum of the squares of the surpluses. If one equation has much larger
// numbers than another, or two are nearly alike, that sum hardly notices some ways of being out of
// balance, and candidates spread out along them. Equations of about the same length, and at about
// right angles, don't have that fault. For some reactions this saves a factor of thousands.
//
// Floats only propose the weights. The mixing is exact, and any weights keep the same solutions.
import math
import ../common/equations { Equation, have_steps }
import ../common/vectors { dot_of_sum }
import ./solutions { all_hold, are_equivalent }

// Rounding the weights moves an equation by less than one part in this many.
const precision = 64.0

// If less of an equation than this is at right angles to the earlier ones, it's a rounding error.
const least_new_part = 1e-9

// The search multiplies two amounts and adds up the products in 128 bits, so this leaves it room.
const max_length = F64(1 << 52)

// Returns equations that have the same solutions, or none if their numbers would be too large.
pub fn evened_out(equations: [Equation], step_count: Size) -> List<Equation>? {
  proved require have_steps(equations, step_count)
  claim if result is some(evened) {
    have_steps(evened, step_count) and are_equivalent(evened, equations, step_count)
  }

  new_length = precision * math.sum(equations.map(equation => length(as_vector(equation))))
  if new_length > max_length { return none }

  // This is the Gram-Schmidt process. Only the independent equations get weights, since there may
  // be far more items than steps, and a weight for each pair of them would fill the memory.
  var evened = List<Equation>(), independent = List<Equation>(), directions = List<Direction>()
  for at, equation in equations {
    // Each new equation draws only on those before it, so they can be replaced one at a time.
    invariant are_equivalent(evened, equations[..at], step_count)
    invariant every counts: List<Int> {
      if all_hold(equations[..at], counts) { all_hold(independent, counts) }
    }

    invariant have_steps(independent, step_count) and independent.size == directions.size

    if new_direction(as_vector(equation), directions) is some(direction) {
      var weights = List<Int>()
      for weight in direction.weights { weights.push(try (weight * new_length).round().to_int()) }
      independent.push(equation)
      directions.push(direction)
      evened.push(try mix(independent, weights, step_count))
    } else {
      // The earlier equations seem to imply this one. It's kept as it is, in case they don't.
      evened.push(equation)
    }
  }

  evened
}

// Adds up a multiple of each equation. It returns none if a number doesn't fit, or if the last
// equation would be left out and so lost.
fn mix(equations: [Equation], weights: [Int], step_count: Size) -> Equation? {
  require weights.size == equations.size
  proved require have_steps(equations, step_count)
  claim if result is some(total) {
    total.amounts.size == step_count and can_replace_last(total, equations)
  }

  last_weight = try weights.last()
  if last_weight == 0 { return none }

  var total = Equation { amounts: List.filled(step_count, 0), wanted: 0 }

  for at, weight in weights {
    invariant every counts: List<Int> {
      if all_hold(equations[..equations.size - 1], counts) {
        total.surplus(counts)
          == if at < weights.size { 0 } else { last_weight * equations[at - 1].surplus(counts) }
      }
    }

    if weight != 0 { total = try plus_multiple(total, weight, equations[at]) }
  }

  total
}

fn plus_multiple(take total: Equation, weight: Int, other: Equation) -> Equation? {
  require total.amounts.size == other.amounts.size
  claim if result is some(sum) {
    sum.amounts.size == other.amounts.size and every counts: List<Int> {
      sum.surplus(counts) == (old total).surplus(counts) + weight * other.surplus(counts)
    }
  }

  for step, amount in other.amounts {
    total.amounts[step] = try total.amounts[step].checked_add(try weight.checked_mul(amount))
  }

  total.wanted = try total.wanted.checked_add(try weight.checked_mul(other.wanted))
  prove every counts: List<Int> {
    total.surplus(counts) == (old total).surplus(counts) + weight * other.surplus(counts)
  } by {
    dot_of_sum(total.amounts, old total.amounts, weight, other.amounts, counts)
  }

  total
}

// Whether an equation says the same as the last of these, wherever the others hold.
spec fn can_replace_last(equation: Equation, equations: [Equation]) -> Bool {
  equations.last() is some(last) and every counts: List<Int> {
    if all_hold(equations[..equations.size - 1], counts) {
      (equation.surplus(counts) == 0) == (last.surplus(counts) == 0)
    }
  }
}

// A vector of length 1, and the multiples of the first few independent equations that add up to it.
type Direction { vector: List<F64>, weights: List<F64> }

// Whether each has a vector of this size, and a weight for its own equation and each earlier one.
spec fn are_in_order(directions: [Direction], size: Int) -> Bool {
  every at, direction in directions {
    direction.vector.size == size and direction.weights.size == at + 1
  }
}

// The direction of the part of an equation that's at right angles to all the earlier ones.
fn new_direction(equation: [F64], earlier: [Direction]) -> Direction? {
  proved require are_in_order(earlier, equation.size)
  claim if result is some(direction) {
    direction.vector.size == equation.size and direction.weights.size == earlier.size + 1
  }

  var vector = copy equation, weights = List.filled(earlier.size, 0.0) + [1.0]
  for direction in earlier {
    shared = math.dot(vector, direction.vector)
    for at, x in direction.vector { vector[at] -= shared * x }
    for at, x in direction.weights { weights[at] -= shared * x }
  }

  left = length(vector)
  if left <= least_new_part * length(equation) { return none }
  Direction { vector: vector.map(x => x / left), weights: weights.map(x => x / left) }
}

fn as_vector(equation: Equation) -> List<F64> {
  (equation.amounts + [equation.wanted]).map(n => F64(n))
}

fn length(vector: [F64]) -> F64 { math.dot(vector, vector).sqrt() }
