// What somebody saw, as a line of notes gives it. The proofs about joining rest on these types.
import ./place { Place }

pub type Word =
  | asleep  // fell asleep
  | woke    // woke up
  | awake   // was awake, though the writer didn't see the waking
  | until   // the writer left, and nothing had changed

pub data Entry { word: Word, at: Int }
pub data Line { place: Place, entries: List<Entry> }

pub spec fn are_in_time_order(lines: [Line]) -> Bool {
  every line in lines { is_rising(line.entries) }
}

pub spec fn is_rising(entries: [Entry]) -> Bool {
  every index in 1..entries.size { entries[index - 1].at < entries[index].at }
}

// Entries from several lines may tie.
pub spec fn is_by_time(entries: [Entry]) -> Bool {
  every later in 0..entries.size {
    every earlier in 0..later { entries[earlier].at <= entries[later].at }
  }
}
