# Notes

## Open questions
- **What makes one match better than another?** SPEC.md doesn't say. Here the smaller pitch shift
  wins, and then the nearer strength. So a note can move to a recording that's nearer in pitch but
  further in strength. Tails don't count, so it can also move to one whose tail hasn't come yet.
  For example, once 61-1 arrives, the loudest 63-16 moves to it from 66-8. The
  alternative is to move a note only when neither its pitch nor its strength gets further.
- **What is the allowed pitch distance?** The operator sets it. It's 3 semitones unless they do.
- **Does every beginning go ahead of every tail?** Here the tails of notes that the musician has
  played go ahead of the beginnings of notes that are far from anything played.
- **Who may download?** SPEC.md has no accounts, so anyone who can reach the port may.
- **Should a .wav file whose header overstates its size be served?** Here it stops the server, even
  if the header only counts its own 8 bytes or a missing byte of padding. The alternative is to
  allow up to 8 bytes after the last whole chunk.
- **Should the lines be checked too?** Here damage to a piece or to its hash is mended, and the other
  words are left to TCP. A report that's skipped, or names the wrong piece, can leave a client
  hearing `wait` until it reports that piece or resumes. The alternative is to refuse a report that
  isn't of the oldest unreported piece.
- **Must a match get no worse across a restart with other options?** Here a lower `--max-shift` or a
  longer beginning can take a stand-in from a client that resumes.

## Rules that must always hold
1. I'm never told to play a recording whose beginning I haven't received intact.
2. No note that I play is shifted further than the allowed pitch distance.
3. A note that sounds never goes silent, and its match never gets worse.
4. When the download is complete, every key and strength plays its own recording.
5. I can play the whole keyboard early: nothing is sent ahead of the beginnings that cover it.
6. Whatever I play, and whatever is damaged on the way, no piece is left out.

## Other rules
- Between equally good stand-ins, the higher key wins, and then the softer strength.
- Between equally urgent pieces, the later played goes first, and then the nearer to middle C.
- The server doesn't start if a key between the lowest and the highest lacks a strength, or if a
  .wav file is misnamed, cut short or has no sound. It ignores hidden files and other kinds of file.
- A .wav file is cut short if it's shorter than its header says, even if all of its sound is there.
- The server doesn't start if a recording is a link to a file outside the piano's folder.
- If a recording changes or goes while the server runs, each client that reaches an affected piece
  gets `error unreadable`, until the file is put back or the server is restarted.
- The server remembers nothing of a client after its connection ends, not even what was played.
- A client that's silent for a minute is disconnected, and can resume.
