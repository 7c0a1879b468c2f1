# Play While It Downloads

A sampled piano has a recording of every key at several strengths, and downloading them all can take an
hour. This TCP server lets a musician play long before that. It first sends the beginnings of a few
recordings, whose pitch can be shifted to cover the keyboard. As more arrive, it sends the musician's
player a *map* of which recording should stand in for each note, and it sends first what they're playing.
On a piano of 10 GB (88 keys at 16 strengths), every note sounds after the first 3 MB.

The project has the server and a demo client, which saves the files but makes no sound. To write a
player, start with [the protocol](#the-protocol) and demo/fetch.py.

## Try it

You need Stet, Python 3.10 or later, and a Unix-like system. From the project's top folder, build the
server, make a toy piano and serve it:

    stet build
    python3 demo/make_piano.py tmp/piano
    tmp/main --listen 127.0.0.1:9000 --piano tmp/piano

Once it says that it's listening, open another terminal in the same folder. Download the piano to
tmp/copy, as a musician who has played key 61 at strength 3:

    $ python3 demo/fetch.py 127.0.0.1:9000 tmp/copy 61-3
    512352 bytes: 61-3 plays 59-2
    1280880 bytes: every note sounds
    1344924 bytes: 61-3 plays 61-3
    16907616 bytes: complete

The note first borrows the recording of key 59, and soon gets its own. If you interrupt the download, the
same command resumes it.

**The demo client overwrites, without asking, any file in the folder that has a recording's name and
differs from that recording.** So don't give it a folder that holds another piano.

Its arguments are `HOST:PORT FOLDER [KEY-STRENGTH ...]`, where each `KEY-STRENGTH` is a note to report as
played. A malformed argument may end in a Python traceback.

## What's proved, and what's only tested

Stet proves these of the server's answers on one connection, whatever commands the client sends. A piece
is *verified* once the client has reported the right hash for it.

- The map never names a recording whose beginning is unverified, or one that would be shifted further
  than the operator allows.
- In the map, a note never goes silent or moves to a [worse match](#the-stand-ins).
- The server says `complete` exactly when the client asks for more and every piece is verified. By then
  every note has been told to play its own recording.
- Nothing is sent ahead of the few beginnings that cover the keyboard, and once they're verified, every
  note has a recording to play.
- After those, a held note that's short of sound goes first, and then the keys that the musician can
  reach. A held note is only cut off when it has played all of its verified sound.

The proofs don't say that a download ends, or how soon the piano is playable. These are only tested:

- Downloads finish despite damaged pieces, damaged hashes, reconnections, held notes and changes to the
  keys in reach. After every reply, the tests compare the map and the cuts with plain models.
- The rest of [the order](#the-order), and how playing steers it, agree with a plain model.
- The server finds the piano's files, reads their WAV headers, and refuses a piano that's broken or has
  a file that's cut short.
- It parses options and commands, answers `hello`, gives the right error codes, and reads each piece from
  the right place in its file.
- It copes with several clients at once, idle clients, a shutdown and the largest keyboard. When it's
  full it turns newcomers away, and those who were let in fit in memory.
- The demo client ends with a right copy or stops, despite files that change, a second client, links and
  damaged `piece` lines. None of it is proved.

[The proofs in detail](#the-proofs-in-detail) has the finer claims, and says where they stop. To run
every check, use `stet prove --thorough` and then `stet test --thorough --scripts`.

## Serving your own piano

A piano is a folder of files named `KEY-STRENGTH.wav`. Keys are MIDI numbers, from 0 to 127, and
strengths count up from 1, the softest, to at most 127. A *note* is a key at one strength. Its recording is
sent in *pieces*. The first of them make up its *beginning*, and the rest are its *tail*. The server reads
all of the files before it listens, which took 17 s for 10 GB, and keeps only their checksums.
[NOTES.md](NOTES.md) says which files it refuses, and has the other rules that aren't here.

| Option | Default | Meaning |
|-|-|-|
| `--max-shift` | 3 | How many semitones a stand-in may be shifted |
| `--beginning` | 500ms | How much sound makes a recording playable, rounded up to whole pieces |
| `--piece-bytes` | 65536 | The size of a piece, up to 1 MiB |
| `--ahead` | 1s | How far ahead of its playing a held note's sound is sent |

## The order

1. The beginnings of the *spread*: the fewest keys that cover the keyboard, at the middle strength.
   Those that cover a played note go first, starting with the latest note.
2. The next piece for the [short voice](#held-notes) that runs out first, and for the lowest VOICE in
   a tie.
3. The beginnings of played notes, the latest first.
4. The beginnings within two keys and one strength of a played note.
5. The tails of played notes, growing evenly.
6. The other beginnings: every key at the middle strength, and then ever finer strengths.
7. The other tails, growing evenly.

If the client has given [its keys](#a-smaller-keyboard), steps 3 to 7 are done for the recordings inside
that range, and then for those outside. Those inside also go first within step 1, and in step 2's ties.

## The stand-ins

A note plays the best of the verified beginnings within `--max-shift`. That limit is on pitch alone.

1. The smaller *distance* is better. Each semitone counts 1, and each step of strength counts 16 ÷ the
   number of strengths that the piano has. They're added up, and nothing is rounded.
2. At the same distance, the smaller shift is better.
3. Between equally good ones, the higher key wins, and then the softer strength.

So a note's match never gets worse. Across a restart of the server, that's only promised if the piano
and the options are the same.

## The protocol

The client sends lines of at most 256 bytes, and gets a reply to each, in order. It can send several
ahead to keep the link busy.

| Command | Reply |
|-|-|
| `hello` | `piano LOWEST HIGHEST STRENGTHS PIECE_BYTES`, then `recording KEY STRENGTH BYTES BEGINNING_BYTES` for each note, then `ok` |
| `start` | The whole map so far, then `ok`. It has to come before the first `next` |
| `next` | `piece KEY STRENGTH OFFSET SIZE` and that many bytes of the file; or `wait`, if all is sent but not all verified; or `complete` |
| `got KEY STRENGTH BYTES SHA256` | The changes to the map, then `ok`; or `damaged KEY STRENGTH VERIFIED_BYTES` |
| `play KEY STRENGTH` | `ok` |
| `hold VOICE KEY STRENGTH FROM_KEY FROM_STRENGTH TIME` | `ok` |
| `release VOICE` | `ok`, even if it was free |
| `time TIME` | `cut VOICE` for each voice that has run out, lowest first, then `ok` |
| `keys LOW HIGH` | `ok` |

- **The map** comes as lines of `map KEY STRENGTH FROM_KEY FROM_STRENGTH`: for that note, play that
  recording, shifted by KEY − FROM_KEY semitones. The line `playable` follows once, when every note
  first has one. Play a recording only as far as it has been verified.
- **Report every piece with `got`,** in the order that they came. BYTES is OFFSET + SIZE, and SHA256
  is the hash in hex of the file's first BYTES bytes. The server never sends hashes, so a client can't
  pass by echoing one. A damaged piece is sent again, along with those after it in its file.
  From then on, that file's pieces count only one at a time, once they've been sent again. A report
  that's ahead of its turn gets `damaged`, even if its hash is right.
- **To resume,** send two `got` lines for each file before `start`: one for its beginning, and one for
  all of the whole pieces that you have. Without the first, damage in a tail would hide a good
  beginning, and the map could be worse than before.
- **`error CODE MESSAGE`** closes the connection. The codes are `bad_command`, `too_long`,
  `not_started`, `no_such_note`, `no_such_piece`, `no_such_stand_in`, `unreadable` and `full`.

## A smaller keyboard

`keys LOW HIGH` says which keys the musician can reach, so that their recordings come first. With
`keys 48 72`, those 25 keys of 88 are finished after about 17 minutes of an hour's download.

The *range* has both ends, at every strength. Each end is from 0 to 127, and LOW is at most HIGH, or
it's a `bad_command`. The range may reach past the piano's keys. If it takes in all of them or none, it
changes nothing. Until one is given, it's 0 to 127.

- **Send it on every connection,** since the range ends with its connection. It may come before `start`.
- **Send it again when the keys move,** as with an octave button. The new range replaces the old, from
  the following `next` on.
- **Recordings outside it wait** until every piece inside has been sent, and a piece that has to be sent
  again counts as unsent. You can still `play` a note that's outside. It steers the order on both
  sides, but its own recording waits too.
- **Two things don't wait:** the spread's beginnings, so that every note still sounds as early, and
  pieces for a [short voice](#held-notes), so that a held note isn't cut because its recording is
  outside. Even a key inside the range may need either, since its stand-in can be outside.
- **The rest is still about the whole piano:** the map, `hello`, `playable`, `wait` and `complete`. No
  line says that the range is finished, so compare what's verified with the sizes from `hello`.

## Held notes

A beginning is soon played, so a note that's held needs its recording's tail in time, and that's often
a stand-in's tail. A player gets it by saying what its *voices* are playing. VOICE is from 0 to 255.
TIME is milliseconds on the client's clock, from 0 to 4294967295, and *now* is the greatest TIME that
the connection has given, or 0 at first. The three commands are optional, and may come before `start`.

### When a player sends them

- **`hold`, as soon as a voice starts to sound,** so that its tail is on the way before its beginning
  ends. Give the note, the recording that it's really playing, and when it began. The voice keeps that
  recording however the map changes. This replaces whatever the voice held, and counts as `play` too.
  For a note that has no stand-in yet, send `play`: a `hold` gets `no_such_stand_in` if the recording's
  beginning is unverified or beyond `--max-shift`, and `no_such_note` if the piano lacks either note.
- **`release`, when the voice falls silent,** or the link goes on bringing sound that nobody hears. If
  the pedal or a fade keeps it sounding, that's later than when the key comes up.
- **`time`, before each `next`** while anything is held. The server doesn't use a clock of its own, so
  without this it thinks that your voices aren't moving, and stops feeding them. Send any `got` lines
  first, since sound that you have but haven't reported won't save a voice from being cut.
- **On `cut`, let that voice go.** The server has freed it, and sends nothing more for its sake. But
  replies come in order, so if you've sent a `hold` or a `release` for that voice since the `time`
  that's being answered, the `cut` is about its earlier note, and you should ignore it.
- **To resume,** report your pieces, and then hold each voice again with its original TIME, since
  voices and now end with their connection. Leave out a voice whose beginning was answered `damaged`.

Count TIME from when your player starts, and never let it jump, since now can't go back. A piece also
waits behind those that you've already asked for, so keep fewer `next`s on their way than the link
carries in `--ahead`.

### Running out

A voice plays its recording from the start. Its sent or verified sound *runs out* at the voice's TIME,
plus that sound's length divided by the voice's speed, rounded down once to a whole millisecond. Only
the sound counts, at that file's own rate, and not what's before or after it in the file.

| Semitones up | 0 | 1 | 2 | 3 | 4 | 5 | 6 | 7 | 8 | 9 | 10 | 11 |
|-|-|-|-|-|-|-|-|-|-|-|-|-|
| Speed | 1 | 1.059 | 1.122 | 1.189 | 1.260 | 1.335 | 1.414 | 1.498 | 1.587 | 1.682 | 1.782 | 1.888 |

Each octave up doubles the speed, and each octave down halves it, so 3 semitones down is 0.841.

- A voice is *short* if its recording has an unsent piece, and its **sent** sound runs out before now
  plus `--ahead`. A piece that has to be sent again counts as unsent. Only short voices go ahead, so
  one long note can't take the whole link, but notes do get their own recordings later.
- `time` cuts a voice if its **verified** sound runs out before now, unless all of its recording's
  sound is verified.

## WAV headers

Beginnings and voices are timed by the recording's *rate*, in bytes per second.

- For PCM and floating-point sound, plain or extensible, that's the header's frames per second
  (`nSamplesPerSec`) times its bytes per frame (`nBlockAlign`).
- If that's 0 or over 4294967295, and for other formats, it's the header's bytes per second
  (`nAvgBytesPerSec`).

The number of channels and the bits per sample are never read.

A whole recording may be refused as cut short if its header overstates its size and a letter pads one of
its chunks. Make the padding 0, or correct the size.

## The demo client

It holds no notes and gives no range. When a download can't go on, the client *stops*: it says why in one
line on standard error, and exits with 1. Run it again to mend the copy.

- **Before it says `complete`, it reads every recording again.** If one went or changed during the
  download, it stops and names it. A change after that last look at a file can't be caught, until the
  next run.
- **A second client on a folder that's in use stops,** and changes nothing. One that was killed keeps
  nobody out.
- **It never writes through a link.** A recording that's a symbolic link is replaced by a plain file, and
  so is a hard link that needs mending. What's intact is copied, and not fetched again. The folder itself
  may be a link.
- **A damaged `piece` line ends in a right copy or a stop,** and never spoils what's verified. If the
  line passes for another piece that's due, the stop may only come at the end, or after a minute of
  silence.

## The proofs in detail

Besides [the main rules](#whats-proved-and-whats-only-tested), these hold of the answers that the server
works out for one connection. Most are stated in src/session_rules.stet.

- **The map.** From the first `start` on, a client that applies each `map` line has exactly the server's
  map, and every `start` gives all of it. Each note has the best of the verified beginnings within reach.
  `playable` comes once, after the line that gives the last silent note a stand-in.
- **Reports.** Pieces are verified only by a matching hash that covers them. A match is enough, unless
  damage has made sending go back in that recording, and then it has to come in its turn. A `got` for a
  real piece gets `ok` if it's right and the piece is now verified, or else `damaged` with the verified size.
- **Pieces.** After `start`, `next` brings a piece for as long as any is unsent, under its own key,
  strength, offset and size. It skips none that's unverified, and goes back to a recording's first
  unverified piece if that's reported damaged.
- **The order.** Step 1 goes ahead of step 2, and step 2 ahead of the rest, with short voices in the
  order that's given. A piece outside the range goes ahead of one inside only for those two steps, and
  not within step 1. The range is the last that was given, and `keys` changes nothing else.
- **Voices.** A `hold` is accepted exactly when it's of one of the piano's notes, and of a verified
  beginning within reach. The voice keeps that note, recording and time until it's replaced, released or
  cut. Now is the greatest time given. Only `time` cuts, and it names, lowest first, exactly the held voices
  that have played all of their verified sound and lack some of the rest. Rounding never cuts one early.

These are proved of other parts of the server:

- A recording's pieces run from the first byte of its file to the last, and each hash is the SHA-256
  of the file up to the end of that piece. Its beginning has at least the time that was asked for,
  or else all of its sound.
- A map that's rebuilt from at least the same beginnings is no worse, unless the piano's keys or
  strengths have changed, or `--max-shift` was lowered.
- With a range that takes in all of the piano's keys or none, the scheduler chooses just the piece that
  it would with 0 to 127. That `next` tells it what was played, and sends its choice, is only tested.

### Where the proofs stop

- They begin with a parsed command, and show that what's sent is either its answer or an `error`.
  That a good command isn't sent an `error` in place of its answer is only tested.
- They cover the spelling of every line but the reply to `hello` and an `error`. Of a piece's bytes,
  they say only how many there are, and that their CRC was checked.
- "Verified" means that a hash matched once on this connection. If the client's copy goes bad later,
  it still counts for the map and for `complete`, even after a `damaged`, until the client reconnects.
- That a connection remembers each command's changes for the next is only tested. Across a
  reconnection, the client has to report its beginnings.
- They suppose that no file changes while the server starts.
- That `--beginning` and `--piece-bytes` are obeyed, and that a beginning is no longer than it has to
  be, is only tested. So how soon the piano is playable isn't proved.
- Beginnings and voices are timed by the sound's position and rate in its file, and voices by the speed
  for each shift too. Finding the position and rate, and the speeds, are only tested.
- "The spread" means what the code says that it does. That it's the fewest keys is only tested.
- That a `hold` counts as a `play`, that a voice that isn't short changes nothing else, and the order
  on each side of a range are only tested.
- They don't say that a reply comes, or that a download ends. If an index or a lookup failed its
  check at run time, that connection would end.

### What's checked at run time

Each piece is checked against its CRC from startup, as it's read from the disk. Indexes and lookups
that aren't proved safe are checked too, and so is the order of a recording's pieces, once at
startup.
