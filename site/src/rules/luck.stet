// Looking back, how much of a mission was down to the orders, and how much to the dice.
import ./dice { roll_count, throws }
import ./rover { Report, work_sol }

// The notches that both wheels rose by, less those that they sank by.
pub fn climb(report: Report) -> Int {
  report.before.wheels.total_depth() - report.after.wheels.total_depth()
}

// What the same orders, from the same mornings, would have climbed on average dice.
pub fn expected_climb(reports: [Report]) -> F64 {
  total = reports.sum(report => {
    throws.ways.map((roll, ways) => ways * climb(work_sol(report.before, report.cards, roll))).sum()
  })

  F64(total) / F64(roll_count)
}
