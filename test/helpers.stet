// What the scripts here share with the .tests files. A script can't import samples.tests, which has
// the rest of the tests' helpers.

import ../fieldshuffle { Assumption, Field, Layout }

// Four-byte fields, called f0, f1 and so on.
pub fn word_fields(count: Size) -> List<Field> {
  List.filled_by(count, i => Field { name: "f{i}", size: 4, alignment: 4 })
}

// What each assumption means, in the terms of a user's test. This stays apart from the package's
// own `holds`, and from the claims' `is_kept` in proved.stet, so that it can check them.
pub fn is_kept(assumption: Assumption, layout: Layout) -> Bool {
  match assumption {
    :adjacent(a, b) => layout.offset(a) + layout.size_of(a) == layout.offset(b)
    :distance(a, b, bytes) => layout.offset(a) + bytes == layout.offset(b)
    :order(a, b) => layout.offset(a) + layout.size_of(a) <= layout.offset(b)
    :offset(a, at) => layout.offset(a) == at
    :size(bytes) => layout.size() == bytes
  }
}

pub fn keeps_all(assumptions: [Assumption], layout: Layout) -> Bool {
  assumptions.all(one => is_kept(one, layout))
}
