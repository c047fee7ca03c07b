// Settles the amounts before and after in places 0, 1 and so on.
fn settled(amounts: [(Int, Int)]) -> Text {
  ledger = settle(List.filled_by(amounts.size, place => Use {
    place,
    before: Quantity.whole(amounts[place].0),
    after: Quantity.whole(amounts[place].1),
  }))

  moves = ledger.moves.map(move => "{move.amount} from {move.source} to {move.target}")
  changes = ledger.changes.map(change => "{change.amount} in {change.place}")
  (moves + changes).join(", ")
}

expect settled([]) == ""
expect settled([(4, 4)]) == ""
expect settled([(4, 0), (0, 4)]) == "4 from 0 to 1"
expect settled([(0, 6), (4, 0)]) == "4 from 1 to 0, 2 in 0"
expect settled([(8, 0), (0, 3), (1, 4)]) == "3 from 0 to 1, 3 from 0 to 2, -2 in 0"
expect settled([(1, 2), (5, 7)]) == "1 in 0, 2 in 1"
