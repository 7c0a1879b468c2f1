// Decides which recording's next piece a client gets.
import ./download { Download, Progress }
import ./interests { Interest, Interests, Level }
import ./keyboard { KeyRange, Keyboard, Note }
import ./spread { Spread }
import ./voices { Voices, has_short_voice, is_most_urgent }

const middle_c = 60

// The most urgent comes first. Short voices go between the spread's beginnings and the rest, and
// neither waits for the musician's range, since notes would be silent if they did.
type Tier = spread_inside | spread_outside | rest_inside | rest_outside

// The order within a tier.
type Stage =
  | spread_beginning
  | played_beginning
  | near_beginning
  | played_tail
  | other_beginning
  | other_tail

// These compare field by field, and the least is sent first.
data Priority {
  tier: Int,
  stage: Int,
  depth: Int,  // Played notes are covered first, tails grow evenly, and strengths get ever finer.
  age: Int,    // This is less for a note that was played later.
  from_middle_c: Int,
}

Priority is Ordered

// Returns none once every piece has been sent.
pub fn pick(download: Download, interests: Interests, voices: Voices, range: KeyRange) -> Note? {
  claim (result is none) == every _, progress in download.progress { progress.is_all_sent() }
  claim if result is some(note) {
    download.progress.get(note) is some(progress) and not progress.is_all_sent()
  }

  // Nothing goes ahead of the spread's beginnings.
  claim every other: Note {
    if lacks_spread_beginning(download, other) {
      result is some(note) and lacks_spread_beginning(download, note)
    }
  }

  // After those, nothing goes ahead of the short voice that runs out first.
  claim if has_short_voice(voices, download) {
    result is some(note)
      and (lacks_spread_beginning(download, note) or is_most_urgent(voices, download, range, note))
  }

  // Nothing else from outside the range goes ahead of a piece inside it.
  claim if result is some(note) {
    every other: Note { not must_wait_for(download, voices, range, note, other) }
  }

  spread = Spread.of(download.map)
  var best: (Note, Priority)? = none
  for note, progress in download.progress {
    invariant if best is some((chosen, least)) {
      (least.stage == 0) == lacks_spread_beginning(download, chosen)
        and least.tier == tier_number(download, range, chosen)
    }

    invariant every other: Note {
      if has_unsent_piece(download, other) and not _rest.has(other) {
        best is some((_, least)) and least.tier <= tier_number(download, range, other)
      }
    }

    if progress.is_all_sent() { continue }
    priority = priority_of(note, progress, spread, range, interests.get(note))
    if best is some((_, least)) and least <= priority { continue }
    best = (note, priority)
  }

  (usual, priority) = try best
  if priority.stage == Int(Stage.spread_beginning) { return usual }
  voices.most_urgent(download, range) else usual
}

pub spec fn lacks_spread_beginning(download: Download, note: Note) -> Bool {
  Spread.of(download.map).has(note)
    and download.progress.get(note) is some(progress)
    and progress.sent < progress.recording.beginning_pieces
}

// A recording outside the range waits for one inside it, unless it's needed for the spread or for a
// short voice. A beginning in the spread still waits for the others in the spread.
pub spec fn must_wait_for(
  download: Download,
  voices: Voices,
  range: KeyRange,
  note: Note,
  other: Note,
) -> Bool {
  if range.low <= note.key <= range.high or not (range.low <= other.key <= range.high) {
    return false
  }

  if lacks_spread_beginning(download, note) { return lacks_spread_beginning(download, other) }
  has_unsent_piece(download, other) and not is_most_urgent(voices, download, range, note)
}

spec fn has_unsent_piece(download: Download, note: Note) -> Bool {
  download.progress.get(note) is some(progress) and progress.sent < progress.recording.pieces.size
}

spec fn tier_number(download: Download, range: KeyRange, note: Note) -> Int {
  2 * Int(not lacks_spread_beginning(download, note)) + Int(not range.has(note))
}

fn priority_of(
  note: Note,
  progress: Progress,
  spread: Spread,
  range: KeyRange,
  interest: Interest,
) -> Priority {
  stage = stage_of(progress.is_beginning_sent(), spread.has(note), interest.level)
  depth = match stage {
    :spread_beginning => -interest.cover_turn
    :played_beginning | :near_beginning => 0
    :other_beginning => halvings_to_reach(note, spread.keyboard)
    :played_tail | :other_tail => progress.sent
  }

  Priority {
    tier: Int(tier_of(stage, range.has(note))),
    stage: Int(stage),
    depth,
    age: -interest.turn,
    from_middle_c: (note.key - middle_c).abs(),
  }
}

table tier_of(stage: Stage, is_in_range: Bool) -> Tier {
  :spread_beginning | true  => :spread_inside
  :spread_beginning | false => :spread_outside
  _                 | true  => :rest_inside
  _                 | false => :rest_outside
}

table stage_of(is_tail: Bool, is_in_spread: Bool, level: Level) -> Stage {
  false | true  | _                   => :spread_beginning
  false | false | :played             => :played_beginning
  false | false | :near               => :near_beginning
  false | false | :untouched          => :other_beginning
  true  | _     | :played             => :played_tail
  true  | _     | :near or :untouched => :other_tail
}

// Returns 0 for the middle strength, 1 for the middle of each half, and so on.
fn halvings_to_reach(note: Note, keyboard: Keyboard) -> Int {
  var low = 1, high = Int(keyboard.strengths), halvings = 0
  while low < high {
    middle = (low + high) / 2
    if note.strength == middle { break }
    if note.strength < middle { high = middle - 1 } else { low = middle + 1 }
    halvings += 1
  }

  halvings
}
