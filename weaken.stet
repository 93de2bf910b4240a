// Tries to do with less than a survey's list. A list can be enough for a test and still say too
// much, as when it ties two fields to a bystander, and the test only ties them to each other.

import ./assumption { Fact }
import ./inquiry { Inquiry, assuming }
import ./layout { Layout }
import ./record { Record }
import ./search { TestError }
import ./trials { OutOfRuns }
import ./unit { Unit, has_known_size, units_of }

// Units that a list's distances tie together, in their original order. Those that its offsets fix
// are tied to `start`, which stands for the start of the record.
type Cluster = List<Unit>

const start = Unit {}

fn clusters(record: Record, facts: [Fact]) -> List<Cluster> {
  free = units_of(record).filter(unit => not unit.is_fixed)
  by_first_block = Map.of(free, unit => (unit.blocks[0], unit))
  var found = List<Cluster>(), fixed = List<Unit>()
  for joint in units_of(assuming(record, facts)) {
    units = joint.blocks.filter_map(block => by_first_block.get(block))
    if joint.is_fixed { fixed.extend(units) } else { found.push(units) }
  }

  found.push([start] + fixed.sorted_by(unit => unit.blocks[0]))
  found.filter(cluster => cluster.size > 1)
}

// The plainest facts that tie a cluster together.
fn links(cluster: [Unit]) -> List<Fact> {
  List.filled_by(
    cluster.size - 1,
    i => link(if cluster[0] == start { start } else { cluster[i] }, cluster[i + 1]),
  )
}

fn link(one: Unit, other: Unit) -> Fact {
  if one == start { return :offset(other.blocks[0]) }
  if other == start { return :offset(one.blocks[0]) }
  pairs = one.blocks.flat_map(a => other.blocks.map(b => (min(a, b), max(a, b))))
  (first, second) = pairs.min_by(((a, b)) => b - a) else panic("a unit has no blocks")
  :distance(first, second)
}

// Says the same as these facts, in the plainest way, and in a survey's order.
internal fn tidy(record: Record, facts: [Fact]) -> List<Fact> {
  plain = facts.filter(fact => not fact.is_distance()) + clusters(record, facts).flat_map(links)
  plain.sorted_by(fact => fact.sort_key())
}

// The runs that one fact is given to prove needless. A cluster's parts share them, with at least a
// quarter each.
const runs_per_fact = 16

// Given tidy facts that are enough for the test, drops whatever it can pass without. Each goes at
// once, since the budget may run out. What's left may not be enough, since a needless distance may
// have kept an order that's needed.
// `checked` has the orders, the clusters' links and the whole lists that have had their turn.
internal fn weaken<E>(
  edit inquiry: Inquiry,
  edit checked: Set<List<Fact>>,
  edit facts: List<Fact>,
  test: fn(Layout) -> Bool fails E,
) fails E | TestError | OutOfRuns {
  claim if succeeds or fails OutOfRuns(_) { inquiry.has_counted(old inquiry) } except [test]

  if can_start_over(edit inquiry, edit checked, facts, test) {
    facts.retain(fact => not fact.is_distance())
    return
  }

  var pending = clusters(inquiry.record, facts)
  while pending.pop() is some(cluster) {
    tied = links(cluster)
    if checked.has(tied) { continue }
    checked.add(tied)
    others = facts.filter(fact => not tied.has(fact))
    choices = parts(cluster)
    for part in choices {
      rest = cluster.filter(unit => not part.has(unit))
      weaker = others + links(part) + links(rest)
      if inquiry.can_do_without(
        link(part[0], rest[0]),
        weaker,
        runs_per_fact / min(choices.size, 4),
        test,
      ) {
        facts = weaker
        pending.extend([part, rest].filter(half => half.size > 1))
        break
      }
    }
  }

  for fact in copy facts {
    if fact is not :order(_, _) or checked.has([fact]) { continue }
    checked.add([fact])
    others = facts.filter(other => other != fact)
    if inquiry.can_do_without(fact, others, runs_per_fact, test) { facts = others }
  }

  facts = tidy(inquiry.record, facts)
}

// Within a known size, a few wrong links can together leave a field nowhere else to go, and so
// stand in for a right one. Then none can be dropped by itself, so this drops them all at once.
fn can_start_over<E>(
  edit inquiry: Inquiry,
  edit checked: Set<List<Fact>>,
  facts: [Fact],
  test: fn(Layout) -> Bool fails E,
) -> Bool fails E | TestError | OutOfRuns {
  claim if succeeds or fails OutOfRuns(_) { inquiry.has_counted(old inquiry) } except [test]

  tied = facts.filter(fact => fact.is_distance())
  if tied.size < 2 or checked.has(facts) or not has_known_size(assuming(inquiry.record, facts)) {
    return false
  }

  checked.add(copy facts)

  // With so little declared, few arrangements pass, so this takes more runs to be sure.
  inquiry.can_do_without(
    tied[0],
    facts.filter(fact => not fact.is_distance()),
    4 * runs_per_fact,
    test,
  )
}

// A large cluster has too many parts to try them all.
const max_parts_of_one_size = 64

// Ways to split a cluster in two, each given by its smaller part. Single units come first.
fn parts(cluster: [Unit]) -> List<Cluster> {
  var level = List.filled_by(cluster.size, i => List.filled(1, Int(i))), found = copy level
  for _ in 2..=cluster.size / 2 {
    level = level.flat_map(part => {
      next = part[part.size - 1] + 1
      List.filled_by(cluster.size - next, i => part + [next + i])
    })

    if level.size > max_parts_of_one_size { break }
    found.extend(level)
  }

  // An even split would otherwise come up twice.
  found.retain(part => 2 * part.size < cluster.size or part[0] == 0)
  found.map(part => part.map(i => cluster[i]))
}
