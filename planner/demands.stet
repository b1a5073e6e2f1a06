// What the rest of a plan has to do, in a form that can be added up.
import ../common/overflow { TooLarge, checked_difference, checked_product, checked_sum }
import ../common/vectors { dot, dot_of_sum }
import ./draft { Draft }
import ./order { Order }

// The amounts, times the runs that are added to a draft, have to come to at least the gap.
//
// It isn't an Equation, since it's measured from a draft, whose surpluses need 128 bits. It also
// always means "at least", so an exact item makes two, and then any sum of them holds too.
pub data Demand { amounts: List<Int>, gap: i128 }

pub spec fn Demand.holds(self, draft: Draft, order: Order) -> Bool {
  @amounts.size == order.step_count and every plan: List<Int> {
    if draft.leads_to(plan, order) { dot(@amounts, plan) - dot(@amounts, draft.counts) >= @gap }
  }
}

// Each item's surplus has to reach the least of its range, and stay within any most.
pub fn demands_on(draft: Draft, order: Order) -> List<Demand> fails TooLarge {
  proved require draft.is_accurate(order)
  claim if succeeds {
    every demand in result { demand.holds(draft, order) }
  }

  var demands = List<Demand>()
  for item, equation in order.equations {
    (range, surplus) = (draft.ranges[item], draft.surpluses[item])
    demands.push(Demand {
      amounts: equation.amounts,
      gap: checked_difference(range.least, surplus),
    })

    most = range.most else continue
    amounts = equation.amounts.map(amount => amount.checked_mul(-1) else fail TooLarge {})
    prove every counts: List<Int> { dot(amounts, counts) == -dot(equation.amounts, counts) }

    demands.push(Demand { amounts, gap: checked_difference(surplus, most) })
  }

  demands
}

// Adds up the demands that have a positive weight, each that many times.
pub fn weighted_sum(
  demands: [Demand],
  weights: [i128],
  draft: ProofOnly<Draft>,
  order: Order,
) -> Demand fails TooLarge {
  proved require weights.size == demands.size
    and every demand in demands { demand.holds(draft, order) }
  claim if succeeds { result.holds(draft, order) }

  var total = Demand { amounts: List.filled(order.step_count, 0), gap: 0 }
  for at, weight in weights {
    if weight > 0 { total = total.plus(weight, demands[at]) }
  }

  total
}

fn Demand.plus(self, weight: i128, other: Demand) -> Demand fails TooLarge {
  proved require @amounts.size == other.amounts.size
  claim if succeeds {
    result.amounts.size == @amounts.size and result.gap == @gap + weight * other.gap
  }

  claim if succeeds {
    every counts: List<Int> {
      dot(result.amounts, counts) == dot(@amounts, counts) + weight * dot(other.amounts, counts)
    }
  } by {
    dot_of_sum(result.amounts, @amounts, weight, other.amounts, counts)
  }

  amounts = List.filled_by(@amounts.size, step => {
    sum = checked_sum(@amounts[step], checked_product(weight, other.amounts[step]))
    Int.of(sum) else fail TooLarge {}
  })

  Demand { amounts, gap: checked_sum(@gap, checked_product(weight, other.gap)) }
}
