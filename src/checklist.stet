// Works out which maximums each column is checked against.
part of limits

// The checks for one header's columns.
pub type Checklist {
  pub readonly checks: Frozen<List<Check>>,
  pub readonly columns: ProofOnly<List<Size>>,  // Where each check's column is in a row.
  first_checks: List<Size>,  // Where each column's checks start, and then where they end.
  lowest: List<[i32; lanes]>,  // Each column's lowest maximum, by bands.
}
  claim @columns.size == @checks.size
  claim are_grouped(@columns, @first_checks)
  claim are_lowest(@lowest, @columns, @checks.value)

pub spec fn Checklist.scan(self, check: Int, log: [Rows]) -> Scan {
  require 0 <= check < @checks.size

  scan(log, @columns[check], @checks.value[check].maximum)
}

spec fn are_grouped(columns: [Size], first_checks: [Size]) -> Bool {
  (every column in columns { column + 1 < first_checks.size })
    and (every first in first_checks { first <= columns.size })
    and every column, first in first_checks {
      every check, own in columns { (check < first) == (own < column) }
    }
}

spec fn are_lowest(lowest: [[i32; lanes]], columns: [Size], checks: [Check]) -> Bool {
  columns.size == checks.size and every check, column in columns {
    column / lanes < lowest.size and lowest[column / lanes][column % lanes] <= checks[check].maximum
  }
}

fn Checklist.new(names: [Text], limits: [Limit]) -> Checklist {
  claim covers(result.checks.value, result.columns, names, limits, names.size)

  var checks = List<Check>(), first_checks: List<Size> = [0]
  var lowest = List.filled(names.size.ceil_div(lanes), [i32.max_value(); lanes])
  var columns: ProofOnly<List<Size>> = proof_only([])
  for at, column in names {
    invariant covers(checks, columns, names, limits, at)

    maximums = maximums_for(column, limits)
    checks.append(maximums.map(maximum => Check { column, maximum }))
    columns = proof_only(columns + maximums.map(_ => at))
    first_checks.push(checks.size)
    if maximums.min() is some(least) { lowest[at / lanes][at % lanes] = least }
  }

  Checklist { checks: Frozen.of(checks), columns, first_checks, lowest }
}

// Whether the first `count` columns each have one check for each maximum that applies, and no
// other.
pub spec fn covers(
  checks: [Check],
  columns: [Size],
  names: [Text],
  limits: [Limit],
  count: Int,
) -> Bool {
  columns.size == checks.size
    and count <= names.size
    and (every at, check in checks {
      columns[at] < count
        and check.column == names[columns[at]]
        and is_set(limits, check.column, check.maximum)
    })
    and (every at, check in checks {
      every earlier in 0..at {
        columns[earlier] != columns[at] or checks[earlier].maximum != check.maximum
      }
    })
    and every column in 0..count {
      every maximum: Reading {
        if is_set(limits, names[column], maximum) {
          any at, check in checks { columns[at] == column and check.maximum == maximum }
        }
      }
    }
}

spec fn is_set(limits: [Limit], column: Text, maximum: Reading) -> Bool {
  any limit in limits { limit.maximum == maximum and limit.applies_to(column) }
}

fn maximums_for(column: Text, limits: [Limit]) -> List<Reading> {
  claim every maximum: Reading { result.has(maximum) == is_set(limits, column, maximum) }
  claim every at, maximum in result {
    every earlier in 0..at { result[earlier] != maximum }
  }

  Set.of(limits.filter(limit => limit.applies_to(column)).map(limit => limit.maximum)).keys()
}

fn Checklist.by_check(self, by_column: [Int]) -> List<Int> {
  var amounts = List.filled(@checks.size, 0)
  for column in 0..@first_checks.size - 1 {
    for check in @first_checks[column]..@first_checks[column + 1] {
      amounts[check] = by_column[column]
    }
  }

  amounts
}
