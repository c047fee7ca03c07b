// Divides the differences in one part's use into moves, which cancel out, and real changes.
// All amounts are per finished unit.
import ./quantity { Quantity }

// How much of the part one place, which is an assembly, takes in each revision.
pub data Use { place: Size, before: Quantity, after: Quantity }

pub data Move { source: Size, target: Size, amount: Quantity }

// More of the part is needed in this place, or less if the amount is negative.
pub data Change { place: Size, amount: Quantity }

pub type Ledger {
  pub readonly old_total: Quantity,
  pub readonly new_total: Quantity,
  pub readonly moves: List<Move>,
  pub readonly changes: List<Change>,
}
  // The changes add up exactly to the new total minus the old.
  claim sum_of(@changes) == @new_total.value() - @old_total.value()
  // If the total is the same, there's nothing to buy or cancel, however the part has moved.
  claim if @new_total.value() == @old_total.value() { @changes.is_empty() }
  // Nobody is told to buy more of a part in one place and less of it in another.
  claim all_point_one_way(@changes)
  claim every move in @moves { move.amount.value() > 0 }

spec fn sum_of(changes: [Change]) -> Int { changes.sum(change => change.amount.value()) }

spec fn all_point_one_way(changes: [Change]) -> Bool {
  (every change in changes { change.amount.value() > 0 })
    or (every change in changes { change.amount.value() < 0 })
}

pub spec fn difference_at(uses: [Use], place: Int) -> Int {
  uses.sum(use => if use.place == place { use.after.value() - use.before.value() } else { 0 })
}

pub spec fn changed_at(changes: [Change], place: Int) -> Int {
  changes.sum(change => if change.place == place { change.amount.value() } else { 0 })
}

pub spec fn moved_into(moves: [Move], place: Int) -> Int {
  moves.sum(move => if move.target == place { move.amount.value() } else { 0 })
    - moves.sum(move => if move.source == place { move.amount.value() } else { 0 })
}

// Whether the amount in some use of this place went down, or else up.
pub spec fn went(uses: [Use], place: Int, is_down: Bool) -> Bool {
  any use in uses {
    use.place == place
      and if is_down {
        use.after.value() < use.before.value()
      } else {
        use.after.value() > use.before.value()
      }
  }
}

// Whether each move is from a loss to a gain, and each change goes the way that its place did.
pub spec fn follow(uses: [Use], moves: [Move], changes: [Change]) -> Bool {
  (every move in moves {
    went(uses, move.source, is_down: true) and went(uses, move.target, is_down: false)
  }) and every change in changes { follows(uses, change) }
}

pub spec fn follows(uses: [Use], change: Change) -> Bool {
  change.amount.value() == 0 or went(uses, change.place, is_down: change.amount.value() < 0)
}

// Each use is offset against the nearest earlier ones that went the other way. So the caller's
// order chooses which places a move joins, and the claims hold for any order.
pub fn settle(uses: [Use]) -> Ledger {
  claim result.old_total.value() == uses.sum(use => use.before.value())
  claim result.new_total.value() == uses.sum(use => use.after.value())

  // No move is made up or lost: in each place, the moves and changes explain the whole difference.
  claim every place: Int {
    moved_into(result.moves, place) + changed_at(result.changes, place)
      == difference_at(uses, place)
  }

  claim follow(uses, result.moves, result.changes)

  var old_total = Quantity.whole(0), new_total = Quantity.whole(0)
  var moves = List<Move>(), changes = List<Change>()
  for use in uses {
    old_total = old_total.plus(use.before)
    new_total = new_total.plus(use.after)
    next = Change { place: use.place, amount: use.after.minus(use.before) }
    offset(edit changes, edit moves, next, proof_only(uses))
  }

  Ledger { old_total, new_total, moves, changes }
}

// Turns as much of `next` as it can into moves, and adds the rest to `changes`.
fn offset(
  edit changes: List<Change>,
  edit moves: List<Move>,
  next: Change,
  uses: ProofOnly<List<Use>>,
) {
  proved require follow(uses, moves, changes), follows(uses, next)
  proved require all_point_one_way(changes), every move in moves { move.amount.value() > 0 }
  claim all_point_one_way(changes), every move in moves { move.amount.value() > 0 }
  claim sum_of(changes) == sum_of(old changes) + next.amount.value()
  claim every place: Int {
    moved_into(moves, place) + changed_at(changes, place)
      == moved_into(old moves, place) + changed_at(old changes, place) + changed_at([next], place)
  }

  claim follow(uses, moves, changes)

  var rest = next
  while not rest.amount.is_zero() {
    invariant follow(uses, moves, changes), follows(uses, rest)
    invariant all_point_one_way(changes), every move in moves { move.amount.value() > 0 }
    invariant sum_of(changes) + rest.amount.value() == sum_of(old changes) + next.amount.value()
    invariant every place: Int {
      moved_into(moves, place) + changed_at(changes, place) + changed_at([rest], place)
        == moved_into(old moves, place) + changed_at(old changes, place) + changed_at([next], place)
    }

    if changes.is_empty()
        or changes[changes.size - 1].amount.is_negative() == rest.amount.is_negative() {
      changes.push(rest)
      return
    }

    earlier = changes.pop() else panic("it isn't empty")
    (loss, gain) = if rest.amount.is_negative() { (rest, earlier) } else { (earlier, rest) }
    surplus = gain.amount.plus(loss.amount)
    amount = if surplus.is_negative() { gain.amount } else { loss.amount.abs() }
    moves.push(Move { source: loss.place, target: gain.place, amount })
    rest = Change {
      place: if surplus.is_negative() { loss.place } else { gain.place },
      amount: surplus,
    }
  }
}
