# Notes

## Rules that must always hold
1. I'm never told to play a recording whose beginning I haven't received intact.
2. No note that I play is shifted further than the allowed pitch distance, however near in strength
   the recording is.
3. In the map, a note that sounds never goes silent, and never moves to a recording at a greater
   distance (see README.md), or to one at the same distance that's shifted further.
4. When the download is complete, every key and strength plays its own recording.
5. I can play the whole keyboard early: nothing is sent ahead of the beginnings that cover it.
6. Whatever I play, whatever ranges I give, and whatever is damaged on the way, I get the whole piano
   in the end.
7. I'm never served a file that's shorter than its header says, and stops partway through its sound
   or its loop points.
8. While a note that I'm holding is short of sound (see README.md), nothing is sent ahead of it but
   the spread's beginnings, and pieces for held notes that run out no later.
9. I'm never told that a voice is cut while it still has verified sound to play, or once I've
   released it.
10. A range that takes in all of the piano's keys, or none of them, leaves the order as it is with no
    range.
11. When the demo client says `complete`, each recording in my folder is the server's, byte for byte, as
    of its last look. If it stops, an undisturbed run mends my copy.
12. The demo client never changes a file outside my folder.

## Other rules

### The order and the map
- A range outranks what's played, even in the spread: a beginning inside it goes ahead of one outside
  that covers a played note.
- Where README.md's order leaves a tie, the later played goes first, and then the nearer to middle C.
- Tails don't count in a match, so a note can move to a recording whose tail hasn't come yet.

### Voices
- A voice can be short when all of its sound is sent, if what follows the sound in its file isn't.
- A voice that has run out stays held until a `time` cuts it, so it's kept if enough sound is verified
  first. One that has played all of its recording stays until it's released or replaced.
- After a voice is released or cut, its note still counts as played, and keeps its stand-in.
- `--ahead` isn't rounded, so 1500us reaches a voice that runs out 1 ms from now, and 1ms doesn't.

### The piano's files
- The server ignores hidden files, and those that aren't .wav files. It doesn't start if a key between
  the lowest and the highest lacks a strength, or if a .wav file:
  - is misnamed, or is a link to a file outside the piano's folder;
  - is cut short, has no sound, or has a rate (see README.md) that comes to 0; or
  - is RF64, gives its format after its sound, or lacks a chunk's padding ahead of its sound.
- A file is *cut short* if it ends within its sound. Nothing after the sound is checked, unless the file
  is shorter than its header says. Then it's cut short unless all of these hold:
  - It's short by 8 bytes at most. A missing last byte of padding counts as if it were there.
  - It ends just where a whole chunk does.
  - The padding between its chunks is there. That may be any byte, but a letter that passes for the
    start of a chunk means that it's missing. Ahead of the sound, such a letter is still padding, unless
    the chunks that it starts end in cut sound or loop points (rule 7).
- An extensible format is PCM or floating-point only if it has all 16 bytes of the standard GUID for one.
- If a recording changes or goes while the server runs, each client that reaches an affected piece
  gets `error unreadable`, until the file is put back or the server is restarted.

### Connections
- Anyone who can reach the port may download.
- The protocol only checks pieces and their hashes, and not the lines around them. A client that skips
  a report may hear `wait` until it makes it or resumes.
- A client that's silent for a minute is disconnected, and can resume. However its connection ends, the
  server remembers nothing of it, not even what was played.

### The demo client
- It doesn't take the server's form of an IPv6 address, `[::1]:PORT`.
- It stops if its folder goes or is replaced during a download. If several files have changed, it names
  the first that it finds.
- It never removes a folder, so one that has a recording's name stops it until it's moved.
