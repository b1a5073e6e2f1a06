// Proposes how to add demands up, so that the sums show the fewest runs that each step can have.
//
// It's the simplex method, which lets a step run a fraction of a time. Nothing relies on its being
// right, since a sum of demands holds for any weights that aren't negative.
import ../common/factors { gcd_128 }
import ../common/overflow { TooLarge, checked_product, checked_sum }
import ./demands { Demand }

// Returns some lists that have a weight for each demand. If the demands can't all be met, there's
// one, and no step can meet that sum. Otherwise there's one for each step that has to run, and only
// that step can. A frozen step doesn't run.
pub fn propose_weights(demands: [Demand], is_frozen: [Bool]) -> List<List<i128>> fails TooLarge {
  proved require every demand in demands { demand.amounts.size == is_frozen.size }
  claim if succeeds {
    every weights in result { weights.size == demands.size }
  }

  var tableau = Tableau(demands, is_frozen)
  if tableau.meet_demands() is some(unmet) { return [tableau.weights(unmet)] }

  var proposals = List<List<i128>>()
  for step in 0..is_frozen.size {
    at = tableau.rows.find_where(row => row.variable == demands.size + step) else continue
    if tableau.minimize(at) { proposals.push(tableau.weights(at)) }
  }

  proposals
}

// No variable may be negative. The first ones are how much each demand is exceeded by, and the
// others are the runs of each step. Always picking the lowest keeps the method from cycling.
type Variable = Int

// It says that scale × variable = value + the sum of each slope × its column's variable.
type Row { variable: Variable, scale: i128, value: i128, slopes: List<i128> }

// The columns' variables are 0 for now, and the rows give the others.
type Tableau { rows: List<Row>, columns: List<Variable> }
  claim every row in @rows { row.slopes.size == @columns.size }

fn Tableau.new(demands: [Demand], is_frozen: [Bool]) -> Tableau fails TooLarge {
  proved require every demand in demands { demand.amounts.size == is_frozen.size }
  claim if succeeds { result.rows.size == demands.size }

  steps = List.filled_by(is_frozen.size, step => step).filter(step => not is_frozen[step])
  rows = List.filled_by(demands.size, at => Row {
    variable: at,
    scale: 1,
    value: checked_product(-1, demands[at].gap),
    slopes: steps.map(step => i128(demands[at].amounts[step])),
  })

  Tableau { rows, columns: steps.map(step => demands.size + step) }
}

// Pivots until no variable is negative, or returns a row that nothing can raise to 0.
fn Tableau.meet_demands(edit self) -> Size? fails TooLarge {
  claim @rows.size == old @rows.size
  claim if succeeds and result is some(at) { at < @rows.size }

  loop {
    at = try @rows.find_min_by(row => (row.value >= 0, row.variable))
    if @rows[at].value >= 0 { return none }
    @pivot(at, @column_that_moves(at, 1) else return at)
  }
}

// Lowers a row's variable as far as the others allow, and returns whether it's still positive.
fn Tableau.minimize(edit self, at: Size) -> Bool fails TooLarge {
  proved require at < @rows.size
  claim @rows.size == old @rows.size

  while @rows[at].value > 0 {
    column = @column_that_moves(at, -1) else return true
    first = @first_to_reach_zero(column, at)
    if first == at { break }
    @pivot(first, column)
  }

  false
}

// The column with the lowest variable, of those whose slope in this row has this sign.
fn Tableau.column_that_moves(self, at: Size, sign: i128) -> Size? {
  proved require at < @rows.size
  claim if result is some(column) { column < @columns.size }

  var found: Size? = none
  for column, slope in @rows[at].slopes {
    if slope.sign() != sign or (found is some(other) and @columns[other] < @columns[column]) {
      continue
    }

    found = column
  }

  found
}

// The row that reaches 0 first as a column's variable rises, given one row that falls.
fn Tableau.first_to_reach_zero(self, column: Size, falling: Size) -> Size fails TooLarge {
  proved require column < @columns.size and falling < @rows.size
  claim if succeeds { result < @rows.size }

  var first = falling
  for at, row in @rows {
    if row.slopes[column] >= 0 { continue }

    // This compares value / -slope, without dividing.
    rival = @rows[first]
    if (checked_product(rival.value, row.slopes[column]), row.variable)
        < (checked_product(row.value, rival.slopes[column]), rival.variable) {
      first = at
    }
  }

  first
}

// Swaps a row's variable with a column's.
fn Tableau.pivot(edit self, at: Size, column: Size) fails TooLarge {
  proved require at < @rows.size and column < @columns.size
  claim @rows.size == old @rows.size

  solved = @rows[at].solved_for(column, @columns[column])
  @columns[column] = @rows[at].variable
  for other in 0..@rows.size {
    if other == at {
      @rows[other] = solved
    } else if @rows[other].slopes[column] != 0 {
      @rows[other] = @rows[other].substituted(column, solved)
    }
  }
}

// The same equation, as a row for a column's variable. Its own variable takes that column.
fn Row.solved_for(self, column: Size, variable: Variable) -> Row fails TooLarge {
  proved require column < @slopes.size
  claim if succeeds { result.slopes.size == @slopes.size }

  sign = @slopes[column].sign()
  var slopes = @slopes.map(slope => checked_product(-sign, slope))
  slopes[column] = checked_product(sign, @scale)
  Row {
    variable,
    scale: checked_product(sign, @slopes[column]),
    value: checked_product(-sign, @value),
    slopes,
  }
}

// The row with a column's variable replaced by what it was solved as, in lowest terms.
fn Row.substituted(self, column: Size, solved: Row) -> Row fails TooLarge {
  proved require column < @slopes.size == solved.slopes.size
  claim if succeeds { result.slopes.size == @slopes.size }

  times = @slopes[column]
  scale = checked_product(@scale, solved.scale)
  value = checked_sum(checked_product(@value, solved.scale), checked_product(times, solved.value))
  slopes = List.filled_by(@slopes.size, at => {
    kept = if at == column { 0 } else { checked_product(@slopes[at], solved.scale) }
    checked_sum(kept, checked_product(times, solved.slopes[at]))
  })

  var factor = gcd_128(max(scale, 1), value)
  for slope in slopes { factor = gcd_128(factor, slope) }
  Row {
    variable: @variable,
    scale: scale / factor,
    value: value / factor,
    slopes: slopes.map(slope => slope / factor),
  }
}

// How many times each demand has been added up to make a row.
fn Tableau.weights(self, at: Size) -> List<i128> fails TooLarge {
  proved require at < @rows.size
  claim if succeeds { result.size == @rows.size }

  row = @rows[at]
  var weights = List.filled(@rows.size, i128(0))
  if edit weights.get(row.variable) is some(weight) { weight = row.scale }
  for column, slope in row.slopes {
    if edit weights.get(@columns[column]) is some(weight) {
      weight = checked_product(slope.sign(), slope)
    }
  }

  weights
}
