// Recognizes assemblies that were split or merged, from where their contents went. A merge is a
// split that's seen from the new revision, looking back.
import graph
import ./comparison { Comparison }
import ./places { Place, PlaceId }
import ./revision { Revision }

// An assembly's number in one revision, and the numbers of its two or more pieces in the other.
pub data Split { whole: Text, pieces: List<Text> }

pub fn find_splits(comparison: Comparison) -> List<Split> {
  find(transfers(comparison), comparison.places, comparison.after)
}

pub fn find_merges(comparison: Comparison) -> List<Split> {
  find(
    transfers(comparison)
      .map(transfer => Transfer { source: transfer.target, target: transfer.source }),
    comparison.places.map(place => Place { before: place.after, after: place.before }),
    comparison.before,
  )
}

// A line of one assembly.
data End { place: PlaceId, number: Text }

// Some of an old line has become some of a new one, by a move or a substitution.
data Transfer { source: End, target: End }

fn transfers(comparison: Comparison) -> List<Transfer> {
  var all = List<Transfer>()
  for account in comparison.accounts {
    for move in account.moves {
      all.push(Transfer {
        source: End { place: move.source, number: account.item.old_number(comparison.places) },
        target: End { place: move.target, number: account.item.new_number(comparison.places) },
      })
    }
  }

  for found in comparison.substitutions.all {
    // With several on both sides, nothing says which became which.
    if found.losses.size > 1 and found.gains.size > 1 { continue }
    for loss in found.losses {
      for gain in found.gains {
        all.push(Transfer {
          source: End { place: loss.place, number: loss.number },
          target: End { place: gain.place, number: gain.number },
        })
      }
    }
  }

  all
}

// A piece is a new assembly with more than half of its lines from the whole. If the whole lives on,
// it's a piece too, unless it has only grouped some of its parts into a subassembly.
fn find(transfers: [Transfer], places: [Place], after: Revision) -> List<Split> {
  var inherited = Map<(PlaceId, PlaceId), Set<Text>>()
  for transfer in transfers {
    if places[transfer.target.place].before is not none { continue }
    inherited.get_or_insert((transfer.source.place, transfer.target.place), Set())
      .add(transfer.target.number)
  }

  var pieces_of = Map<PlaceId, List<Text>>()
  for (source, target), numbers in inherited {
    piece = places[target].number()
    if 2 * numbers.size > after.assemblies[piece].size {
      pieces_of.get_or_insert(source, []).push(piece)
    }
  }

  var splits = List<Split>()
  for source, new_pieces in pieces_of {
    var pieces = copy new_pieces
    if places[source].after is some(heir) and not contains_any(after, heir, pieces) {
      pieces.push(heir)
    }

    whole = places[source].before else panic("something came from it")
    if pieces.size >= 2 { splits.push(Split { whole, pieces: pieces.sorted() }) }
  }

  splits.sorted_by(split => split.whole)
}

fn contains_any(revision: Revision, assembly: Text, others: [Text]) -> Bool {
  inside = graph.reachable([assembly], outer => {
    revision.assemblies[outer].keys().filter(number => revision.is_assembly(number))
  })

  others.any(other => inside.has(other))
}
