// Tables that several tests use. The scripts in test/ use them too, and can't import a .tests file.

// The numbers from 0, such as the marks for every item of a table.
pub fn positions(count: Int) -> List<Int> { List.filled_by(count, at => at) }

// An order for some of the last item, and none of the others.
pub fn last_item(item_count: Int, amount: Int) -> List<Int> {
  List.filled(item_count - 1, 0) + [amount]
}

// Each step makes some of its own item, and each but the first consumes some of the one before.
pub fn production_line(length: Int, made: Int = 1, consumed: Int = 1) -> List<List<Int>> {
  List.filled_by(length, step => {
    List.filled_by(length, item => made * Int(item == step) - consumed * Int(item == step - 1))
  })
}

// Each trader swaps one good for the next, and the last gets the first good back.
pub fn barter_ring(traders: Int) -> List<List<Int>> {
  List.filled_by(traders, trader => {
    List.filled_by(traders, good => Int(good == (trader + 1) % traders) - Int(good == trader))
  })
}

// The items are iron, copper, cable and circuit. Cable comes in batches, and a circuit takes three.
pub fn circuits(cable_batch: Int = 2) -> List<List<Int>> {
  [[1, 0, 0, 0], [0, 1, 0, 0], [0, -1, cable_batch, 0], [-1, 0, -3, 1]]
}

// The last step turns four circuits back into what one takes.
pub fn recycled_circuits() -> List<List<Int>> { circuits() + [[1, 0, 3, -4]] }

// The items are crude, water, heavy oil, light oil, gas, coal and plastic.
pub const refinery: List<List<Int>> = [
  [100, 0, 0, 0, 0, 0, 0],
  [0, 50, 0, 0, 0, 0, 0],
  [-100, -50, 25, 45, 55, 0, 0],
  [0, -30, -40, 30, 0, 0, 0],
  [0, -30, 0, -30, 20, 0, 0],
  [0, 0, 0, 0, 0, 1, 0],
  [0, 0, 0, 0, -20, -1, 2],
]

// An order for the refinery.
pub fn plastic(amount: Int) -> List<Int> { last_item(7, amount) }

// The items are money and parts.
pub const suppliers: List<List<Int>> = [[-2, 1], [-3, 1], [-4, 1], [-5, 1], [-6, 1]]
