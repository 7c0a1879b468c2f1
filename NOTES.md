# Notes

## Open questions
- **What makes one match better than another?** SPEC.md doesn't say. Here the smaller pitch shift
  wins, and then the nearer strength. So a note can move to a recording that's nearer in pitch but
  further in strength. Tails don't count, so it can also move to one whose tail hasn't come yet.
- **What is the allowed pitch distance?** The operator sets it. It's 3 semitones unless they do.
- **Does every beginning go ahead of every tail?** Here the tails of notes that the musician has
  played go ahead of the beginnings of notes that are far from anything played.
- **Who may download?** SPEC.md has no accounts, so anyone who can reach the port may.

## Rules that must always hold
1. I'm never told to play a recording whose beginning I haven't received intact.
2. No note that I play is shifted further than the allowed pitch distance.
3. A note that sounds never goes silent, and its match never gets worse.
4. When the download is complete, every key and strength plays its own recording.
5. I can play the whole keyboard early: nothing is sent ahead of the beginnings that cover it.
6. Whatever I play, and whatever is damaged on the way, no piece is left out.

## Other rules
- Between equally good stand-ins, the higher key wins, and then the softer strength.
- Between equally urgent pieces, the later played goes first, and then the nearer to middle C.
- The server doesn't start if a key between the lowest and the highest lacks a strength, or if a
  .wav file is misnamed, cut short or has no sound. It ignores hidden files and other kinds of file.
- A .wav file is cut short if it's shorter than its header says, even if all of its sound is there.
- If a recording changes or goes while the server runs, each client that reaches an affected piece
  gets `error unreadable`, until the file is put back or the server is restarted.
- The server remembers nothing of a client after its connection ends, not even what was played.
- A client that's silent for a minute is disconnected, and can resume.
