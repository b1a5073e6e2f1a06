// Helpers for the tests of the searches for plans.
import big { Integer }
import ../common/rows { equations_of }
import ./order { Order }
import ./planner { Planner, Style }
import ./survey/rules { Rule }

// Each row has an item's amounts, and then what's wanted of it.
pub fn order_of(rows: [List<Int>], marked: [Int]) -> Order {
  Order(equations_of(rows), List.filled_by(rows.size, item => marked.has(item)), rows[0].size - 1)
}

pub type Amount = Int where -3 <= it <= 3

// An order of four steps and three items, from a test's generated values.
pub fn drawn_order(rows: [[Amount; 5]; 3], is_marked: [Bool; 3]) -> Order {
  Order(equations_of(rows.map(row => row.map(amount => Int(amount)))), is_marked, 4)
}

// What one style of planner finds by itself, with no limits.
pub fn all_plans(order: Order, style: Style) -> List<List<Int>> {
  var planner = Planner(order, none, style)
  while not planner.is_finished() { planner.advance(order) }
  planner.lean_plans(proof_only(order)).sorted()
}

pub fn is_met(rule: Rule, counts: [Int]) -> Bool {
  rule.gap(counts.map(count => Integer.from_int(count))).is_zero()
}
