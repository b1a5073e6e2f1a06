// Short ways to write the answers that a test expects.
import balance { Plan, Priced }

pub fn plan(counts: [Int], leftovers: [Int]) -> Plan {
  Plan { counts: copy counts, leftovers: copy leftovers }
}

pub fn priced(counts: [Int], leftovers: [Int], cost: Int) -> Priced {
  Priced { plan: plan(counts, leftovers), cost }
}
