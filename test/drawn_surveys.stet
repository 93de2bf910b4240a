// Measures how often a survey's list is right, for drawn tests with two to four assumptions. This
// prints the table in bench/README.md, and fails if a count falls below it.

import random
import ../fieldshuffle { Assumption, Field, Layout, Record, original, shuffled, survey }
import ./helpers { is_kept, keeps_all }

// Fields of mixed sizes, of which about one in eight is pinned.
data Draw { fields: List<Field> = [], pinned: List<Text> = [], free: List<Text> = [] }

fn Draw.new(edit rng: random.Rng, count: Size) -> Draw {
  var draw = Draw {}
  for i in 0..count {
    (name, alignment) = ("f{i}", 1 << rng.below(4))
    draw.fields.push(Field { name, size: alignment * rng.between(1, 2), alignment })
    if rng.below(8) == 0 { draw.pinned.push(name) } else { draw.free.push(name) }
  }

  draw
}

fn Draw.record(self, known: [Assumption] = []) -> Record {
  Record(@fields, @pinned.map(name => name[..]), known: known)
}

// Each of the five kinds is about as likely, and none is about a pinned field.
fn Draw.assumption(self, edit rng: random.Rng) -> Assumption {
  start = original(@record())
  (kind, first) = (rng.below(5), rng.below(@free.size - 1))
  second = if kind == 0 { first + 1 } else { rng.between(first + 1, @free.size - 1) }
  (a, b) = (@free[first], @free[second])
  match kind {
    0 | 1 if is_kept(:adjacent(a, b), start) => :adjacent(a, b)
    0 | 1 => :distance(a, b, start.offset(b) - start.offset(a))
    2 => :order(a, b)
    3 => :offset(b, start.offset(b))
    else => :size(start.size())
  }
}

// Whether 300 arrangements that keep one list all keep the other. No survey uses their seed.
fn Draw.implies(self, known: [Assumption], others: [Assumption]) -> Bool {
  record = @record(known)
  List.filled_by(300, index => shuffled(record, -1, index)).all(layout => keeps_all(others, layout))
}

fn is_as_good(count: Size, draws: Int, least_exact: Int, least_alike: Int) -> Bool {
  var complete = 0, exact = 0, alike = 0, runs = 0
  for seed in 0..draws {
    var rng = random.new(seed), planted = Set<Assumption>()
    draw = Draw(edit rng, count)
    wanted = rng.between(2, 4)
    while planted.size < wanted { planted.add(draw.assumption(edit rng)) }

    relied = planted.keys()
    found = survey(draw.record(), seed, test: layout => keeps_all(relied, layout))
    listed = found.assumptions()
    complete += Int(found.is_complete)
    runs += found.runs
    if Set.of(listed) == planted {
      exact += 1
    } else if draw.implies(listed, relied) and draw.implies(relied, listed) {
      alike += 1
    }
  }

  Console.print(
    "| {count} | {draws} | {exact} | {alike} | {draws - exact - alike} | {runs / draws} |"
  )
  complete == draws and exact >= least_exact and exact + alike >= least_exact + least_alike
}

fn main() -> u8 {
  outcomes = [
    is_as_good(12, 500, 353, 134),
    is_as_good(60, 500, 468, 31),
    is_as_good(400, 50, 49, 1),
  ]
  if outcomes.has(false) { 1 } else { 0 }
}
