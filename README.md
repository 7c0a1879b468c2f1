# Play While It Downloads

A TCP server that sends a huge sampled piano in an order that makes it playable early. It tells each
client which recordings can stand in for those that haven't arrived, and follows what the musician
plays. On a piano of 10 GB (88 keys at 16 strengths), every note sounds after the first 3 MB.

## Running it

    stet build
    python3 demo/make_piano.py tmp/piano
    tmp/main --listen 127.0.0.1:9000 --piano tmp/piano

In another terminal, download it as a musician who has played key 61 at strength 3:

    $ python3 demo/fetch.py 127.0.0.1:9000 tmp/copy 61-3
    512352 bytes: 61-3 plays 59-2
    1280880 bytes: every note sounds
    1344924 bytes: 61-3 plays 61-3
    16907616 bytes: complete

The demo client saves the files and can resume, but makes no sound.

A piano is a folder of files named `KEY-STRENGTH.wav`. Keys are MIDI numbers, from 0 to 127, and
strengths count up from 1, the softest, to at most 127. A *note* is a key at one strength. The server
reads all of the files before it listens, which took 17 s for 10 GB, and keeps only their checksums.

| Option | Default | Meaning |
|-|-|-|
| `--max-shift` | 3 | How many semitones a stand-in may be shifted |
| `--beginning` | 500ms | How much sound makes a recording playable, rounded up to whole pieces |
| `--piece-bytes` | 65536 | The size of a piece, up to 1 MiB |

## The order

1. The beginnings of the *spread*: the fewest keys that cover the keyboard, at the middle strength.
   Those that cover a played note go first.
2. The beginnings of played notes, the latest first.
3. The beginnings within two keys and one strength of a played note.
4. The tails of played notes, growing evenly.
5. The other beginnings: every key at the middle strength, and then ever finer strengths.
6. The other tails, growing evenly.

## The protocol

The client sends lines of at most 256 bytes, and gets a reply to each, in order. It can send several
ahead to keep the link busy.

| Command | Reply |
|-|-|
| `hello` | `piano LOWEST HIGHEST STRENGTHS PIECE_BYTES`, then `recording KEY STRENGTH BYTES BEGINNING_BYTES` for each note, then `ok` |
| `start` | The whole map so far, then `ok`. It has to come before the first `next` |
| `next` | `piece KEY STRENGTH OFFSET SIZE` and that many bytes of the file; or `wait`, if all is sent but not all verified; or `complete` |
| `got KEY STRENGTH BYTES SHA256` | The changes to the map, then `ok`; or `damaged KEY STRENGTH VERIFIED_BYTES` |
| `play KEY STRENGTH` | `ok` |

- **The map** comes as lines of `map KEY STRENGTH FROM_KEY FROM_STRENGTH`: for that note, play that
  recording, shifted by KEY − FROM_KEY semitones. The line `playable` follows once, when every note
  first has one. Play a recording only as far as it has been verified.
- **Report every piece with `got`,** in the order that they came. BYTES is OFFSET + SIZE, and SHA256
  is the hash in hex of the file's first BYTES bytes. The server never sends hashes, so a client can't
  pass by echoing one. A damaged piece is sent again, along with those after it in its file.
- **To resume,** send two `got` lines for each file before `start`: one for its beginning, and one for
  all of the whole pieces that you have. Without the first, damage in a tail would hide a good
  beginning, and the map could be worse than before.
- **`error CODE MESSAGE`** closes the connection. The codes are `bad_command`, `too_long`,
  `not_started`, `no_such_note`, `no_such_piece`, `unreadable` and `full`.

## What's proved

These hold for the state that the server keeps for a connection, whatever the client sends:

- The map never points to a recording whose beginning is unverified, and pieces count as verified
  exactly when a hash of the client's that covers them has matched the server's.
- No stand-in is shifted beyond the allowed distance.
- A note never goes silent or is shifted further, and at the same shift its stand-in never gets
  further in strength. It always has the best of the verified beginnings within reach.
- When the download is complete, every note uses its own recording.
- No other piece is chosen while part of a beginning in the spread is unsent, and once those
  beginnings are verified, every note sounds.
- There's always a next piece to choose until all have been sent.

## What's only tested

- Reading the files, finding their beginnings, and working out their hashes.
- Parsing options and commands, and putting the map and the right bytes on the wire.
- The rest of the order, and how playing steers it.
- That damaged pieces are sent again and downloads finish, and that resuming keeps the map.
- Several clients at once, and the largest keyboard.

Each piece is checked at run time against its CRC from startup, as it's read from the disk. Indexes
and lookups that aren't proved safe are checked at run time too.
