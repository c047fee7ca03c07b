// Lemmas for the claims in account.stet.
part of account

spec fn are_uses_of(rows: [Row], uses: [ledger.Use]) -> Bool {
  uses.size == rows.size and every at, row in rows {
    uses[at].place == row.place
      and uses[at].before.value() == row.before.value()
      and uses[at].after.value() == row.after.value()
  }
}

// What the ledger says of the uses is true of the rows, in whichever order it was given them.
proof fn same_amounts(rows: [Row], ordered: [Row], uses: [ledger.Use]) {
  require are_in_order(rows), is_permutation(ordered, rows), are_uses_of(ordered, uses)
  claim uses.sum(use => use.before.value()) == rows.sum(row => row.before.value())
  claim uses.sum(use => use.after.value()) == rows.sum(row => row.after.value())
  claim every at, row in rows { ledger.difference_at(uses, row.place) == row.gain() } by {
    same_differences(ordered, uses, row.place)
    only_row(rows, at)
  }

  claim every use in uses {
    any row in rows {
      row.place == use.place and row.gain() == use.after.value() - use.before.value()
    }
  }

  same_differences(ordered, uses, 0)
}

proof fn same_differences(rows: [Row], uses: [ledger.Use], place: Int) {
  require are_uses_of(rows, uses)
  claim uses.sum(use => use.before.value()) == rows.sum(row => row.before.value())
  claim uses.sum(use => use.after.value()) == rows.sum(row => row.after.value())
  claim ledger.difference_at(uses, place)
    == rows.sum(row => if row.place == place { row.gain() } else { 0 })

  if rows.size > 0 {
    same_differences(rows[..rows.size - 1], uses[..rows.size - 1], place)
  }
}

proof fn only_row(rows: [Row], at: Int) {
  require are_in_order(rows), 0 <= at < rows.size
  claim rows.sum(row => if row.place == rows[at].place { row.gain() } else { 0 }) == rows[at].gain()
}
