// Finds two hidden assumptions in some old code for a connection record, one after the other.

import tasks
import ../fieldshuffle { Field, Layout, Record, explore, original }

fn connection() -> Record {
  fields = [
    Field { name: "magic", size: 4, alignment: 4 },
    Field { name: "state", size: 1, alignment: 1 },
    Field { name: "address", size: 4, alignment: 4 },
    Field { name: "port", size: 2, alignment: 2 },
    Field { name: "sent", size: 8, alignment: 8 },
    Field { name: "received", size: 8, alignment: 8 },
    Field { name: "user", size: 12, alignment: 1 },
  ]

  Record(fields, pinned: ["magic"], groups: [["address", "port"]])
}

type Version = first | second | mended

fn reset_counters(version: Version, layout: Layout, edit bytes: [u8]) {
  if version == :first {
    // This clears both counters in one go.
    at = layout.offset("sent")
    bytes[at..at + 16].fill(0)
  } else {
    for name in ["sent", "received"] { layout.write(edit bytes, name, [u8(0); 8]) }
  }
}

// Copies what belongs in the log, which is who is connected, and in what state.
fn log_entry(version: Version, layout: Layout, bytes: [u8]) -> List<u8> {
  var entry = layout.blank()
  if version == :mended {
    for name in ["state", "user"] { layout.write(edit entry, name, layout.read(bytes, name)) }
  } else {
    // This copies everything from one to the other.
    for at in layout.offset("state")..layout.offset("user") + 12 { entry[at] = bytes[at] }
  }

  entry
}

fn works(version: Version, layout: Layout) -> Bool {
  var bytes = List.filled(layout.size(), u8(7))
  reset_counters(version, layout, edit bytes)
  entry = log_entry(version, layout, bytes)
  ["sent", "received"].all(name => layout.read(bytes, name).all(byte => byte == 0))
    and ["state", "user"].all(name => layout.read(entry, name).all(byte => byte == 7))
}

fn main() {
  record = connection()
  Console.print("Original layout: {original(record)}")
  for version in Version.all {
    // Old code may run off the end of the record, so a panic counts as a failure too.
    finding = explore(record, seed: 1, test: layout => {
      tasks.isolated(() => works(version, layout)) catch tasks.StopReport(_) { false }
    })

    Console.print("\nThe {version.name} version:")
    Console.print(if finding is some(found) { "{found}" } else { "Every arrangement passes." })
  }
}
