// Pairs the assemblies whose contents are alike but not identical.
import graph
import ../quantity { Quantity }
import ../replacements { Replacements }
import ./pairs { Pairs, Roster }

// Something in an assembly, named so that it's the same in both revisions.
pub type Member = part(Text) | assembly(Text)

pub data Profile {
  number: Text,
  successors: List<Text>,          // The numbers that the table says replace it.
  members: Set<Member>,            // What it holds, directly or further down.
  lines: Set<(Member, Quantity)>,  // What it holds directly.
}

// What the assembly holds. A subassembly with a partner is one member, under its new number.
// Any other is looked through, since it may be only a regrouping.
pub fn Profile.of(
  roster: Roster,
  assembly: Text,
  replacements: Replacements,
  is_old: Bool,
) -> Profile {
  var members = Set<Member>(), lines = Set<(Member, Quantity)>()
  opened = graph.reachable(
    [assembly],
    outer => roster.revision.assemblies[outer].keys().filter(number => roster.is_free(number)),
  )
  for outer in opened {
    for number, quantity in roster.revision.assemblies[outer] {
      if roster.is_free(number) { continue }
      member: Member = match roster.partners.get(number) {
        some(partner) => :assembly(if is_old { partner } else { number })
        none => :part(replacements.family(number))
      }

      if outer == assembly { lines.add((member, quantity)) }
      members.add(member)
    }
  }

  Profile { number: assembly, successors: replacements.successors(assembly), members, lines }
}

pub fn add_pairs(edit pairs: Pairs, replacements: Replacements) {
  (old_numbers, new_numbers) = (pairs.before.free(), pairs.after.free())
  matches = best_matches(
    old_numbers.map(number => Profile.of(pairs.before, number, replacements, is_old: true)),
    new_numbers.map(number => Profile.of(pairs.after, number, replacements, is_old: false)),
  )

  for (before, after) in matches { pairs.add_if_free(old_numbers[before], new_numbers[after]) }
}

data Candidate { score: Int, before: Size, after: Size }

// Returns positions in `before` and `after`, with each used at most once. Two profiles can match if
// they share more than half of their members, or their number and any member. The most alike are
// matched first.
fn best_matches(before: [Profile], after: [Profile]) -> List<(Size, Size)> {
  var pool = Pool.of(after), queue = Heap<Candidate>(), matches = List<(Size, Size)>()
  for at, profile in before {
    if pool.best_for(at, profile) is some(candidate) { queue.push(candidate, goes_first) }
  }

  // The queue has just one candidate for each profile, since there may be too many to list.
  while queue.pop(goes_first) is some(candidate) {
    if not pool.is_taken[candidate.after] {
      pool.is_taken[candidate.after] = true
      matches.push((candidate.before, candidate.after))
    } else if pool.best_for(candidate.before, before[candidate.before]) is some(next_best) {
      queue.push(next_best, goes_first)
    }
  }

  matches
}

fn goes_first(a: Candidate, b: Candidate) -> Bool {
  (-a.score, a.before, a.after) < (-b.score, b.before, b.after)
}

const all_alike = 1_000_000

// The share of two sets' items that's in both, from 0 to `all_alike`.
fn share(in_both: Int, first_size: Int, second_size: Int) -> Int {
  if first_size + second_size == 0 { return all_alike }
  2 * in_both * all_alike / (first_size + second_size)
}

// For each thing, the positions of the profiles that have it.
type Index<T> = Map<T, List<Size>>

fn enter<T: Key + Copy + Owned>(edit index: Index<T>, things: Set<T>, at: Size) {
  for thing in things { index.get_or_insert(thing, []).push(at) }
}

// How many of the things each of `size` profiles has.
fn count_shared<T: Key + Copy>(index: Index<T>, things: Set<T>, size: Size) -> List<Int> {
  var counts = List.filled(size, 0)
  for thing in things {
    holders = index.get(thing) else continue
    for at in holders { counts[at] += 1 }
  }

  counts
}

// The new revision's profiles. Each old one may be compared with all of them several times, so
// they're indexed, and a comparison looks nothing up.
type Pool {
  profiles: [Profile],
  by_number: Map<Text, Size> = Map(),
  by_member: Index<Member> = Map(),
  by_line: Index<(Member, Quantity)> = Map(),
  is_taken: List<Bool>,
}

fn Pool.of(profiles: [Profile]) -> Pool {
  var pool = Pool { profiles, is_taken: List.filled(profiles.size, false) }
  for at, profile in profiles {
    pool.by_number[profile.number] = at
    enter(edit pool.by_member, profile.members, at)
    enter(edit pool.by_line, profile.lines, at)
  }

  pool
}

fn Pool.best_for(self, before: Size, profile: Profile) -> Candidate? {
  in_both = count_shared(@by_member, profile.members, @profiles.size)
  same_lines = count_shared(@by_line, profile.lines, @profiles.size)
  namesake = @by_number.get(profile.number)
  successors = profile.successors.filter_map(number => @by_number.get(number))
  var best: Candidate? = none
  for after, other in @profiles {
    if in_both[after] == 0 or @is_taken[after] { continue }
    by_members = share(in_both[after], profile.members.size, other.members.size)
    has_same_number = namesake == after
    if by_members <= all_alike / 2 and not has_same_number { continue }

    // The lines tell an assembly from its main subassembly, and from a variant of another size.
    by_lines = share(same_lines[after], profile.lines.size, other.lines.size)
    likeness = by_members + by_lines + if has_same_number { all_alike } else { 0 }
    score = 2 * likeness + Int(successors.has(after))  // The table breaks a tie.
    if best is some(earlier) and earlier.score >= score { continue }
    best = Candidate { score, before, after }
  }

  best
}
