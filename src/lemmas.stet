// Facts that the proofs need, and that say nothing about barbers.
import ./state { Booking, Invitation }

pub type Row = (Booking, Invitation)

pub proof fn same_rows_are_a_permutation(rows: [Row], others: [Row]) {
  require rows.all_distinct(row => row.0), others.all_distinct(row => row.0)
  require every row in rows { others.has(row) }
  require every row in others { rows.has(row) }

  claim is_permutation(rows, others)

  prove every row in rows + others { rows.count_of(row) == others.count_of(row) } by {
    occurs_once(rows, row)
    occurs_once(others, row)
  }
}

proof fn occurs_once(rows: [Row], wanted: Row) {
  require rows.all_distinct(row => row.0)

  claim rows.count_of(wanted) == Int(rows.has(wanted))

  if rows.size > 0 { occurs_once(rows[..rows.size - 1], wanted) }
}
