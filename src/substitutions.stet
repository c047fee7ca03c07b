// Finds the losses that are explained by a gain in a replacement. It only labels them, so it can't
// change an amount.
import graph
import ./places { PlaceId }
import ./quantity { Quantity }
import ./replacements { Replacements }

// A gain of some part or assembly in one place, or a loss if the amount is negative.
pub data Difference { number: Text, place: PlaceId, amount: Quantity }

// There may be several on either side, as when one kit replaces a bolt and a washer.
pub data Substitution { losses: List<Difference>, gains: List<Difference> }

pub type Substitutions {
  pub readonly all: List<Substitution> = [],
  counterparts: Map<Difference, List<Text>> = Map(),
}

// The numbers that replace a loss, or that a gain replaces. It's empty if there are none.
pub fn Substitutions.counterparts_of(self, difference: Difference) -> List<Text> {
  @counterparts.get(difference) else List<Text>()
}

// Finds just the substitutions whose loss and gain are in the same assembly.
pub fn find_in_place(differences: [Difference], replacements: Replacements) -> Substitutions {
  var found = Substitutions {}
  for _, together in differences.group_by(difference => difference.place) {
    found.add_among(together, replacements)
  }

  found
}

// Looks in each assembly first, and then across the product for what's left.
pub fn find(differences: [Difference], replacements: Replacements) -> Substitutions {
  var found = find_in_place(differences, replacements)
  unexplained = differences.filter(difference => not found.counterparts.has(difference))
  found.add_among(unexplained, replacements)
  found
}

// All the losses of one number, or all its gains.
data Role { number: Text, is_loss: Bool }

fn role_of(difference: Difference) -> Role {
  Role { number: difference.number, is_loss: difference.amount.is_negative() }
}

fn Substitutions.add_among(edit self, differences: [Difference], replacements: Replacements) {
  roles = Set.of(differences.map(difference => role_of(difference)))
  var links = Map<Role, List<Text>>(), groups = graph.UnionFind.new()
  for loss in roles {
    if not loss.is_loss { continue }
    for number in replacements.successors(loss.number) {
      gain = Role { number, is_loss: false }
      if not roles.has(gain) { continue }
      links.get_or_insert(loss, []).push(gain.number)
      links.get_or_insert(gain, []).push(loss.number)
      _ = groups.union(position(links, loss), position(links, gain))
    }
  }

  linked = differences.filter(difference => links.has(role_of(difference)))
  for difference in linked { @counterparts[difference] = links[role_of(difference)] }
  labels = groups.labels(links.size)
  for _, group in linked.group_by(difference => labels[position(links, role_of(difference))]) {
    @all.push(Substitution {
      losses: group.filter(difference => difference.amount.is_negative()),
      gains: group.filter(difference => not difference.amount.is_negative()),
    })
  }
}

fn position(links: Map<Role, List<Text>>, role: Role) -> Size {
  links.position(role) else panic("the role is linked")
}
