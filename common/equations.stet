// The balance equations, of which there is one for each item.
//
// An item's balance has three shapes, and both others are made from this one.
// - An Equation is the table's own numbers, in Ints. The searches read it for every candidate, so
//   it has to be quick.
// - A Demand, in planner/demands.stet, is an inequality about the runs that a draft has yet to add.
// - A Rule, in planner/survey/rules.stet, has numbers of any size, and may hold up to a modulus.
import ./vectors { dot }

// How much of one item each step makes, and how much of it should be left in the end.
pub data Equation { amounts: List<Int>, wanted: Int }

pub spec fn Equation.amount(self, step: Int) -> Int { @amounts.get(step) else 0 }

// How much more of the item these counts make than is wanted.
pub spec fn Equation.surplus(self, counts: [Int]) -> Int { dot(@amounts, counts) - @wanted }

pub spec fn have_steps(equations: [Equation], step_count: Int) -> Bool {
  every equation in equations { equation.amounts.size == step_count }
}
