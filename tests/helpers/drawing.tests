// Draws tables, and orders for their steps and items.
import random
import ./tables { positions }

// Each step makes its own item from the one before it, and now and then from an earlier one too.
pub fn draw_production(edit rng: random.Rng, length: Int, most: Int) -> List<List<Int>> {
  List.filled_by(length, step => List.filled_by(length, item => {
    is_used = item == step - 1 or (item < step and rng.below(length) == 0)
    if item == step { rng.between(1, 3) } else if is_used { -rng.between(1, most) } else { 0 }
  }))
}

pub fn shuffled_positions(edit rng: random.Rng, count: Int) -> List<Int> {
  var order = positions(count)
  rng.shuffle(edit order)
  order
}

// The numbers at these positions.
pub fn picked(numbers: [Int], order: [Int]) -> List<Int> { order.map(at => numbers[at]) }
