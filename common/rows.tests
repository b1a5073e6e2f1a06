// A short way for the tests of the private modules to write equations.
import ./equations { Equation }

// Each row has an item's amounts, and then what's wanted of it.
pub fn equations_of(rows: [List<Int>]) -> List<Equation> {
  rows.map(row => Equation { amounts: copy row[..row.size - 1], wanted: row[row.size - 1] })
}
