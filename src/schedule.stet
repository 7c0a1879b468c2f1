// Decides which recording's next piece a client gets.
import ./download { Download, Progress }
import ./interests { Interest, Interests, Level }
import ./keyboard { KeyRange, Keyboard, Note, all_keys }
import ./spread { Spread }
import ./voices { Voices, has_short_voice, is_most_urgent }

// Follows the seven steps of README.md's order. Returns none once every piece has been sent.
pub fn pick(download: Download, interests: Interests, voices: Voices, range: KeyRange) -> Note? {
  claim (result is none) == every _, progress in download.progress { progress.is_all_sent() }
  claim if result is some(note) {
    download.progress.get(note) is some(progress) and not progress.is_all_sent()
  }

  // Nothing goes ahead of the spread's beginnings.
  claim every other: Note {
    if lacks_spread_beginning(download, other) {
      result is some(note) and lacks_spread_beginning(download, note)
    }
  }

  // After those, nothing goes ahead of the short voice that runs out first.
  claim if has_short_voice(voices, download) {
    result is some(note)
      and (lacks_spread_beginning(download, note) or is_most_urgent(voices, download, range, note))
  }

  // Nothing else from outside the range goes ahead of a piece inside it.
  claim if result is some(note) {
    every other: Note { not must_wait_for(download, voices, range, note, other) }
  }

  // Unless it's for a short voice, the piece has the least priority.
  claim if result is some(note) {
    if lacks_spread_beginning(download, note) {
      is_first_in_spread(download, interests, range, note)
    } else {
      has_short_voice(voices, download) or is_first_of_rest(download, interests, range, note)
    }
  }

  if download.is_all_sent() { return none }
  if first_in_spread(download, interests, range) is some(note) { return note }  // Step 1.
  if voices.most_urgent(download, range) is some(note) { return note }          // Step 2.
  first_of_rest(download, interests, range)                                     // Steps 3 to 7.
}

// The order within step 1. These compare field by field, and the least is sent first.
data SpreadPriority {
  is_outside: Bool,
  cover_age: Int,  // This is less if it covers a note that was played later.
  tie_break: TieBreak,
  key: Int,
}

SpreadPriority is Ordered

fn priority_in_spread(note: Note, range: KeyRange, interest: Interest) -> SpreadPriority {
  SpreadPriority {
    is_outside: not range.has(note),
    cover_age: -interest.cover_turn,
    tie_break: TieBreak(note, interest),
    key: note.key,
  }
}

// Steps 3 to 7, in order.
type Step = played_beginning | near_beginning | played_tail | other_beginning | other_tail

table step_of(is_tail: Bool, level: Level) -> Step {
  false | :played             => :played_beginning
  false | :near               => :near_beginning
  true  | :played             => :played_tail
  false | :untouched          => :other_beginning
  true  | :near or :untouched => :other_tail
}

// The order of those steps, and within each. These compare field by field too.
data Priority {
  is_outside: Bool,  // The steps are done inside the range, and then outside it.
  step: Int,
  depth: Int,  // Tails grow evenly, and strengths get ever finer.
  tie_break: TieBreak,
}

Priority is Ordered

fn priority_of(
  note: Note,
  progress: Progress,
  keyboard: Keyboard,
  range: KeyRange,
  interest: Interest,
) -> Priority {
  step = step_of(progress.is_beginning_sent(), interest.level)
  depth = match step {
    :played_beginning | :near_beginning => 0
    :other_beginning => halvings_to_reach(note, keyboard)
    :played_tail | :other_tail => progress.sent
  }

  Priority {
    is_outside: not range.has(note),
    step: Int(step),
    depth,
    tie_break: TieBreak(note, interest),
  }
}

// Within any step but the second, the later played goes first, and then the nearer to middle C.
data TieBreak { age: Int, from_middle_c: Int }

TieBreak is Ordered

const middle_c = 60

fn TieBreak.new(note: Note, interest: Interest) -> TieBreak {
  TieBreak { age: -interest.turn, from_middle_c: (note.key - middle_c).abs() }
}

// Returns 0 for the middle strength, 1 for the middle of each half, and so on.
fn halvings_to_reach(note: Note, keyboard: Keyboard) -> Int {
  var low = 1, high = Int(keyboard.strengths), halvings = 0
  while low < high {
    middle = (low + high) / 2
    if note.strength == middle { break }
    if note.strength < middle { high = middle - 1 } else { low = middle + 1 }
    halvings += 1
  }

  halvings
}

// This runs for every piece, so it builds no list of the spread.
fn first_in_spread(download: Download, interests: Interests, range: KeyRange) -> Note? {
  claim match result {
    some(note) => is_first_in_spread(download, interests, range, note)
    none => every note: Note { not lacks_spread_beginning(download, note) }
  }

  spread = Spread.of(download.map)
  keyboard = spread.keyboard
  var best: (Note, SpreadPriority)? = none
  for key in keyboard.lowest..keyboard.highest + 1 {
    invariant if best is some((chosen, least)) {
      lacks_spread_beginning(download, chosen)
        and least == priority_in_spread(chosen, range, interests.get(chosen))
    }

    invariant every other: Note {
      if other.key < key and lacks_spread_beginning(download, other) {
        best is some((_, least)) and least <= priority_in_spread(other, range, interests.get(other))
      }
    }

    note = Note { key, strength: keyboard.middle_strength() }
    if not spread.has(note) or download.progress_of(note).is_beginning_sent() { continue }
    priority = priority_in_spread(note, range, interests.get(note))
    if best is some((_, least)) and least <= priority { continue }
    best = (note, priority)
  }

  (try best).0
}

// Returns the recording that has the least priority, of those with an unsent piece.
fn first_of_rest(download: Download, interests: Interests, range: KeyRange) -> Note? {
  claim (result is none) == every _, progress in download.progress { progress.is_all_sent() }
  claim if result is some(note) { is_first_of_rest(download, interests, range, note) }

  var best: (Note, Priority)? = none
  spec var seen = 0
  spec var best_at = 0
  for note, progress in download.progress {
    // `seen` is this recording's position in the download.
    invariant seen == download.progress.size - _rest.size()
    invariant if best is some((chosen, least)) {
      0 <= best_at < seen
        and download.progress.entry_list()[best_at].key == chosen
        and priority_at(download, interests, range, best_at) == least
        and is_first_of(download, interests, range, best_at, seen)
    } else {
      every at in 0..seen { priority_at(download, interests, range, at) is none }
    }

    spec seen += 1
    if progress.is_all_sent() { continue }
    priority = priority_of(note, progress, download.map.keyboard, range, interests.get(note))
    if best is some((_, least)) and least <= priority { continue }
    best = (note, priority)
    spec best_at = seen - 1
  }

  (try best).0
}

// The rest of this file is only for proofs.

// A range that takes in all of the piano's keys, or none of them, leaves the order alone. Nothing
// calls this. It isn't a lemma, since that would have to prove that `pick` never panics too.
pub fn all_or_none_changes_nothing(
  download: Download,
  interests: Interests,
  voices: Voices,
  range: KeyRange,
) -> Bool {
  claim if takes_all_or_none(range, download.map.keyboard) { result }

  pick(download, interests, voices, range) == pick(download, interests, voices, all_keys)
}

spec fn takes_all_or_none(range: KeyRange, keyboard: Keyboard) -> Bool {
  (range.low <= keyboard.lowest and keyboard.highest <= range.high)
    or range.high < keyboard.lowest
    or keyboard.highest < range.low
}

pub spec fn lacks_spread_beginning(download: Download, note: Note) -> Bool {
  Spread.of(download.map).has(note)
    and download.progress.get(note) is some(progress)
    and progress.sent < progress.recording.beginning_pieces
}

// A recording outside the range waits for one inside it, unless it's needed for the spread or for a
// short voice. A beginning in the spread still waits for the others in the spread.
pub spec fn must_wait_for(
  download: Download,
  voices: Voices,
  range: KeyRange,
  note: Note,
  other: Note,
) -> Bool {
  if range.low <= note.key <= range.high or not (range.low <= other.key <= range.high) {
    return false
  }

  if lacks_spread_beginning(download, note) { return lacks_spread_beginning(download, other) }
  has_unsent_piece(download, other) and not is_most_urgent(voices, download, range, note)
}

spec fn is_first_in_spread(
  download: Download,
  interests: Interests,
  range: KeyRange,
  note: Note,
) -> Bool {
  lacks_spread_beginning(download, note) and every other: Note {
    if lacks_spread_beginning(download, other) {
      priority_in_spread(note, range, interests.get(note))
        <= priority_in_spread(other, range, interests.get(other))
    }
  }
}

spec fn is_first_of_rest(
  download: Download,
  interests: Interests,
  range: KeyRange,
  note: Note,
) -> Bool {
  any at, entry in download.progress.entry_list() {
    entry.key == note and is_first_of(download, interests, range, at, download.progress.size)
  }
}

// The priority of the recording at this position in the download, if it has an unsent piece.
spec fn priority_at(
  download: Download,
  interests: Interests,
  range: KeyRange,
  at: Int,
) -> Priority? {
  entry = try download.progress.entry_list().get(at)
  if entry.value.is_all_sent() { return none }
  priority_of(entry.key, entry.value, download.map.keyboard, range, interests.get(entry.key))
}

// Whether it has the least priority of the first `count` recordings, and is the earliest in a tie.
spec fn is_first_of(
  download: Download,
  interests: Interests,
  range: KeyRange,
  at: Int,
  count: Int,
) -> Bool {
  priority_at(download, interests, range, at) is some(least) and every other in 0..count {
    if priority_at(download, interests, range, other) is some(priority) {
      (least, at) <= (priority, other)
    }
  }
}

spec fn has_unsent_piece(download: Download, note: Note) -> Bool {
  download.progress.get(note) is some(progress) and progress.sent < progress.recording.pieces.size
}
