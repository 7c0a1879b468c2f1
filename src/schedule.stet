// Decides which recording's next piece a client gets.
import ./download { Download, Progress }
import ./interests { Interest, Interests, Level }
import ./keyboard { KeyRange, Keyboard, Note, all_keys }
import ./spread { Spread }
import ./voices { Voices, has_short_voice, is_most_urgent }

const middle_c = 60

// The most urgent comes first. Short voices go between the spread's beginnings and the rest, and
// neither waits for the musician's range, since notes would be silent if they did.
type Tier = spread_inside | spread_outside | rest_inside | rest_outside

// The order within a tier.
type Stage =
  | spread_beginning
  | played_beginning
  | near_beginning
  | played_tail
  | other_beginning
  | other_tail

// These compare field by field, and the least is sent first.
data Priority {
  tier: Int,
  stage: Int,
  depth: Int,  // Played notes are covered first, tails grow evenly, and strengths get ever finer.
  age: Int,    // This is less for a note that was played later.
  from_middle_c: Int,
}

Priority is Ordered

// Returns none once every piece has been sent.
pub fn pick(download: Download, interests: Interests, voices: Voices, range: KeyRange) -> Note? {
  claim (result is none) == every _, progress in download.progress { progress.is_all_sent() }
  claim if result is some(note) {
    download.progress.get(note) is some(progress) and not progress.is_all_sent()
  }

  // Nothing goes ahead of the spread's beginnings.
  claim every other: Note {
    if lacks_spread_beginning(download, other) {
      result is some(note) and lacks_spread_beginning(download, note)
    }
  }

  // After those, nothing goes ahead of the short voice that runs out first.
  claim if has_short_voice(voices, download) {
    result is some(note)
      and (lacks_spread_beginning(download, note) or is_most_urgent(voices, download, range, note))
  }

  // Nothing else from outside the range goes ahead of a piece inside it.
  claim if result is some(note) {
    every other: Note { not must_wait_for(download, voices, range, note, other) }
  }

  // Unless it's for a short voice, the piece has the least priority.
  claim if result is some(note)
      and (lacks_spread_beginning(download, note) or not has_short_voice(voices, download)) {
    any at, entry in download.progress.entry_list() {
      entry.key == note and is_first_of(download, interests, range, at, download.progress.size)
    }
  }

  spread = Spread.of(download.map)
  var best: (Note, Priority)? = none
  spec var seen = 0
  spec var best_at = 0
  for note, progress in download.progress {
    invariant seen == download.progress.size - _rest.size()
    invariant if best is some((chosen, least)) {
      0 <= best_at < seen
        and download.progress.entry_list()[best_at].key == chosen
        and priority_at(download, interests, range, best_at) == least
        and is_first_of(download, interests, range, best_at, seen)
    } else {
      every at in 0..seen { priority_at(download, interests, range, at) is none }
    }

    invariant if best is some((chosen, least)) {
      (least.stage == 0) == lacks_spread_beginning(download, chosen)
        and least.tier == tier_number(download, range, chosen)
    }

    invariant every other: Note {
      if has_unsent_piece(download, other) and not _rest.has(other) {
        best is some((_, least)) and least.tier <= tier_number(download, range, other)
      }
    }

    spec seen += 1
    if progress.is_all_sent() { continue }
    priority = priority_of(note, progress, spread, range, interests.get(note))
    if best is some((_, least)) and least <= priority { continue }
    best = (note, priority)
    spec best_at = seen - 1
  }

  (usual, priority) = try best
  if priority.stage == Int(Stage.spread_beginning) { return usual }
  voices.most_urgent(download, range) else usual
}

// A range that takes in all of the piano's keys, or none of them, leaves the order alone. Nothing
// calls this. It isn't a lemma, since that would have to prove that `pick` never panics too.
pub fn all_or_none_changes_nothing(
  download: Download,
  interests: Interests,
  voices: Voices,
  range: KeyRange,
) -> Bool {
  claim if takes_all_or_none(range, download.map.keyboard) { result }

  pick(download, interests, voices, range) == pick(download, interests, voices, all_keys)
}

spec fn takes_all_or_none(range: KeyRange, keyboard: Keyboard) -> Bool {
  (range.low <= keyboard.lowest and keyboard.highest <= range.high)
    or range.high < keyboard.lowest
    or keyboard.highest < range.low
}

pub spec fn lacks_spread_beginning(download: Download, note: Note) -> Bool {
  Spread.of(download.map).has(note)
    and download.progress.get(note) is some(progress)
    and progress.sent < progress.recording.beginning_pieces
}

// A recording outside the range waits for one inside it, unless it's needed for the spread or for a
// short voice. A beginning in the spread still waits for the others in the spread.
pub spec fn must_wait_for(
  download: Download,
  voices: Voices,
  range: KeyRange,
  note: Note,
  other: Note,
) -> Bool {
  if range.low <= note.key <= range.high or not (range.low <= other.key <= range.high) {
    return false
  }

  if lacks_spread_beginning(download, note) { return lacks_spread_beginning(download, other) }
  has_unsent_piece(download, other) and not is_most_urgent(voices, download, range, note)
}

// The priority of the recording at this position in the download, if it has an unsent piece.
spec fn priority_at(
  download: Download,
  interests: Interests,
  range: KeyRange,
  at: Int,
) -> Priority? {
  entry = try download.progress.entry_list().get(at)
  if entry.value.is_all_sent() { return none }
  priority_of(entry.key, entry.value, Spread.of(download.map), range, interests.get(entry.key))
}

// Whether it has the least priority of the first `count` recordings, and is the earliest in a tie.
spec fn is_first_of(
  download: Download,
  interests: Interests,
  range: KeyRange,
  at: Int,
  count: Int,
) -> Bool {
  priority_at(download, interests, range, at) is some(least) and every other in 0..count {
    if priority_at(download, interests, range, other) is some(priority) {
      (least, at) <= (priority, other)
    }
  }
}

spec fn has_unsent_piece(download: Download, note: Note) -> Bool {
  download.progress.get(note) is some(progress) and progress.sent < progress.recording.pieces.size
}

spec fn tier_number(download: Download, range: KeyRange, note: Note) -> Int {
  2 * Int(not lacks_spread_beginning(download, note)) + Int(not range.has(note))
}

fn priority_of(
  note: Note,
  progress: Progress,
  spread: Spread,
  range: KeyRange,
  interest: Interest,
) -> Priority {
  stage = stage_of(progress.is_beginning_sent(), spread.has(note), interest.level)
  depth = match stage {
    :spread_beginning => -interest.cover_turn
    :played_beginning | :near_beginning => 0
    :other_beginning => halvings_to_reach(note, spread.keyboard)
    :played_tail | :other_tail => progress.sent
  }

  Priority {
    tier: Int(tier_of(stage, range.has(note))),
    stage: Int(stage),
    depth,
    age: -interest.turn,
    from_middle_c: (note.key - middle_c).abs(),
  }
}

table tier_of(stage: Stage, is_in_range: Bool) -> Tier {
  :spread_beginning | true  => :spread_inside
  :spread_beginning | false => :spread_outside
  _                 | true  => :rest_inside
  _                 | false => :rest_outside
}

table stage_of(is_tail: Bool, is_in_spread: Bool, level: Level) -> Stage {
  false | true  | _                   => :spread_beginning
  false | false | :played             => :played_beginning
  false | false | :near               => :near_beginning
  false | false | :untouched          => :other_beginning
  true  | _     | :played             => :played_tail
  true  | _     | :near or :untouched => :other_tail
}

// Returns 0 for the middle strength, 1 for the middle of each half, and so on.
fn halvings_to_reach(note: Note, keyboard: Keyboard) -> Int {
  var low = 1, high = Int(keyboard.strengths), halvings = 0
  while low < high {
    middle = (low + high) / 2
    if note.strength == middle { break }
    if note.strength < middle { high = middle - 1 } else { low = middle + 1 }
    halvings += 1
  }

  halvings
}
