# Notes

## Open questions
None.

## Rules that must always hold
1. I'm never told to play a recording whose beginning I haven't received intact.
2. No note that I play is shifted further than the allowed pitch distance, however near in strength
   the recording is.
3. A note that sounds never goes silent, and never moves to a recording at a greater distance (see
   README.md), or to one at the same distance that's shifted further.
4. When the download is complete, every key and strength plays its own recording.
5. I can play the whole keyboard early: nothing is sent ahead of the beginnings that cover it.
6. Whatever I play, and whatever is damaged on the way, no piece is left out.
7. I'm never served a file that's shorter than its header says, and stops partway through its sound
   or its loop points.
8. While a note that I'm holding is short of sound (see README.md), nothing is sent ahead of it but
   the spread's beginnings, and pieces for held notes that run out no later.
9. I'm never told that a voice is cut while it still has verified sound to play, or once I've
   released it.
10. Whatever ranges I give, I get the whole piano in the end.
11. A range that takes in all of the piano's keys, or none of them, leaves the order as it is with no
    range.
12. When the demo client says `complete`, each recording in my folder is the server's, byte for byte, as
    of its last look. If it stops, an undisturbed run mends my copy.
13. The demo client never changes a file outside my folder.

## Other rules
- The operator sets the allowed pitch distance, and it's 3 semitones otherwise.
- Tails don't count in a match, so a note can move to a recording whose tail hasn't come yet.
- Across a restart, a match is only promised to get no worse if the piano and the options are the
  same.
- The tails of played notes go ahead of the beginnings that are far from anything played.
- Between equally urgent pieces, the later played goes first, and then the nearer to middle C. But
  between short voices that run out together, those whose recordings are inside the range go first,
  and then the lowest.
- A range doesn't outrank rules 5 and 8, but a recording outside it goes ahead of one inside only where
  they demand it. So the spread's beginnings inside the range go ahead of those outside, even one that
  covers a played note.
- A voice can be short when all of its sound is sent, if what follows the sound in its file isn't.
- A voice that has played all of its recording stays held until it's released or replaced.
- Only `time` cuts a voice, and it goes by what's verified by then. So a voice that ran out is kept
  if enough sound is verified before the next `time`.
- Rule 3 is about the map. A voice that's cut falls silent, but its note keeps its stand-in.
- A note that was held still counts as played after its voice is released or cut.
- `--ahead` isn't rounded, so 1500us reaches a voice that runs out 1 ms from now, and 1ms doesn't.
- The server doesn't start if a key between the lowest and the highest lacks a strength, or if a
  .wav file is misnamed, cut short or has no sound. It ignores hidden files and other kinds of file.
- A .wav file that's shorter than its header says is cut short, unless that's by 8 bytes at most and
  it ends just where a whole chunk does. A missing last byte of padding counts as if it were there,
  but the padding between its chunks has to be there. It's served as it is on the disk.
- In such a file, a letter where padding belongs ahead of the sound counts as padding. But rule 7 comes
  first: if the letter also starts a run of chunks that ends in cut sound or loop points, it's cut short.
- A .wav file that's at least as long as its header says isn't checked beyond the end of its sound.
- An extensible format is PCM or floating-point only if it has all 16 bytes of the standard GUID for one.
- The server doesn't start if a recording's rate (see README.md) comes to 0.
- The server doesn't start if a recording is a link to a file outside the piano's folder.
- If a recording changes or goes while the server runs, each client that reaches an affected piece
  gets `error unreadable`, until the file is put back or the server is restarted.
- Anyone who can reach the port may download.
- The protocol only checks pieces and their hashes, and not the lines around them. A client that skips
  a report may hear `wait` until it makes it or resumes.
- The server remembers nothing of a client after its connection ends, not even what was played or
  held, the time or the range.
- A client that's silent for a minute is disconnected, and can resume.
- The demo client stops if its folder goes or is replaced during a download. If several files have
  changed, it names the first that it finds.
- The demo client never removes a folder, so one that has a recording's name stops it until it's moved.
