# Reviews

## 2027-01-07, at ea3363c

I found no bug in the server, and one in the demo client.

### Bug: the demo client says `complete` of a corrupt copy

Serve the demo's piano from tmp/piano with `--piece-bytes 8192`. Download it to a new folder, and
delete one of the copy's files on the way:

    python3 -u demo/fetch.py 127.0.0.1:9000 tmp/copy | { read line; rm tmp/copy/59-2.wav; cat; }
    diff -r tmp/piano tmp/copy

- **The right answer** is to fetch that file again, or to stop with an error. `complete` tells the
  musician that every note has its own recording, and fetch.py says that it "hashes what's on the
  disk, so that the server checks what a player would read".
- **What it did,** 3 times of 3: it printed `16907616 bytes: complete`. 59-2.wav had the right size,
  but its first 16,384 bytes, which are its header and its whole beginning, were zeros.
- **Another way there:** start a second fetch.py on the same folder while the first runs, and stop the
  second soon after it prints `every note sounds`. The first printed `complete` and exited with 0,
  and in three tries 235, 220 and 6 of the 264 files were wrong.

Running it once more mended the zeros, but nothing tells the user to.

### For the owner to decide

I saw each of these. No rule forbids them, and most are deliberate, but they could hurt a user.

1. **A range doesn't hold back everything outside it,** though the ticket says that it does. This is
   NOTES.md's open question. On 88 keys with `keys 48 72`, ten beginnings from outside come before key
   60's. On the ticket's piano, after `keys 65 66` and `hold 0 65 1 63 1 0`, 63b comes before 65a.
2. **A piece that's verified can't be taken back.** If a client's copy of it goes bad later, a wrong
   hash gets `damaged 60 1 600`, yet those 600 bytes stay verified and in the map, and `complete` can
   still come. If that file has more to come and the client hashes it from its disk, the whole
   download stalls: 1,000 `next`s in a row brought `piece 60 1 600 600`. The client has to reconnect.
3. **One changed recording stops the rest of the piano too.** With 60-1.wav replaced under the server,
   three runs of the demo client each ended in `error unreadable`, with just one file of seven. The
   error doesn't tell the client which file. A change that's crafted to keep the CRC gets no error,
   and that piece is just sent again after each report.
4. **A better match can be a shorter note.** On the ticket's piano with all of 63 verified, 60a moves
   key 60 to its own recording. Held at 0, it's cut at `time 557`, where 63 would have played to its end.
5. **A held note can take the link for bytes that aren't sound.** With 60,000 bytes of tags after its
   sound, a voice that had all of its sound got 100 pieces in a row.
6. **A client that reports only whole files can wait forever.** After `damaged` for a file of two
   pieces, `next` got `wait`, until the first piece was reported by itself.
7. **A restart with a longer `--beginning` can silence notes.** With `1s`, a client that had 63a, and so
   the whole keyboard, resumed to an empty map.
8. **Loop points that are cut short are served,** if the size in the file's header leaves them out.
9. **Anyone who can reach the port can download the piano.**

### What I tried

- 679 random pianos and sets of options, against a separate model of the rules. About a million
  commands mixed play, voices, ranges, late and damaged reports, and reconnections. Every reply
  matched, and every download finished.
- The edges of the options, the commands' numbers and a line's length, an error in the middle of a
  pipeline, a half-closed connection, an idle one, and links as slow as 7 KB a second.
- Links to the folder and in it, odd file names, a piano inside a piano, a WAV inside a WAV, cut and
  unpadded files, a file replaced while it's served, and a download into the server's own folder.
- Up to 2,000 clients at once, and servers full to their limit of files or memory with every client
  asking for pieces. None that was let in was dropped.
- 128 keys at 127 strengths, which resumed in 3 s at worst, and kept no other client waiting over
  15 ms. A file of 100 MB in pieces of 256 bytes took 13 s.

## 2027-01-08, at b68f8ba

I found one bug in the demo client and one in the server. Both need unusual files. The code hasn't
changed since the review above, so what it found is still open.

### Bug: the demo client spoils an intact recording through a link, and says `complete`

Download the demo's piano to tmp/copy. Then make two of the copy's files one, and run it again:

    ln -f tmp/copy/60-1.wav tmp/copy/60-2.wav
    python3 demo/fetch.py 127.0.0.1:9000 tmp/copy 60-1
    diff -r tmp/piano tmp/copy

A user gets there if a piano has the same recording at two strengths, a tool that saves space links
the two copies, and the operator later records one of them anew.

- **The right answer** is to give 60-2 a file of its own, or to stop with an error. At completion
  every note uses its own recording (SPEC.md), and fetch.py keeps "what's already there and intact".
- **What it did:** it printed `60-1 plays 60-1` and `64044 bytes: complete`, and exited with 0.
  60-1.wav, which had been intact, now held 60-2's recording. A symbolic link does the same.

Unlike the bug above, nothing else touches the folder during the download, and running it again
doesn't mend it. Four runs each said `complete`, and left 60-1 and 60-2 wrong by turns.

### Bug: a whole recording is called cut short if a byte of its padding is a letter

This puts a chunk of 3 bytes, padded with `x`, ahead of a demo recording's format. The header gives
the size of the whole file, which is 8 too many:

    mkdir tmp/odd
    python3 -c 'import struct, sys; rest = b"JUNK\3\0\0\0abcx" + sys.stdin.buffer.read()[12:]
    sys.stdout.buffer.write(b"RIFF" + struct.pack("<I", 12 + len(rest)) + b"WAVE" + rest)' \
      <tmp/piano/60-1.wav >tmp/odd/60-1.wav
    tmp/main --listen 127.0.0.1:9000 --piano tmp/odd

- **The right answer** is to serve it. NOTES.md accepts a file that's at most 8 bytes shorter than its
  header says, ends where a whole chunk does, and has the padding between its chunks. Padding ought to
  be zero, but that rule doesn't ask for it, and a test in src/wav.tests says that it "may be any byte".
- **What it did:** it printed `error: "60-1.wav" is cut short`, and exited with 1. Of the 256 values
  for that byte, just the 52 letters are refused. So is a file with an `x` there whose header is right,
  but whose last byte of padding was never written.

### More for the owner to decide

1. **The demo client overwrites another piano without warning.** In a folder that had other recordings
   named 60-1.wav to 60-4.wav, it replaced the first three and left the fourth. Where 61-1.wav was a
   link, it overwrote the text file outside the folder that the link led to.
2. **One damaged bit in a `piece` line can hang a download.** NOTES.md says that only pieces and hashes
   are checked. With `piece 61 3 0 8192` turned into `piece 61 2 0 8192`, the demo client wrote 61-3's
   sound over 61-2's beginning. It ended up asking as fast as it could, and had been told `wait`
   576,356 times when I stopped it after 70 s. Another run mends the copy.
3. **A header's bytes per second are believed,** even if its other fields disagree. A 24-bit stereo file
   that gave its sample rate there had a beginning of 85 ms, for `--beginning 500ms` in pieces of 600 bytes.
4. **Some files that have all of their sound stop the server, with a misleading reason.** An unpadded
   chunk before the sound gets "has no sound", a format after the sound gets "doesn't give the format
   of its sound", and RF64 "isn't a WAV file".
5. **The demo client doesn't take the server's form of an IPv6 address.** `[::1]:PORT` ends in a traceback.

### What I tried

- The demo client on 400 random pianos, through a proxy that damaged up to 30% of the pieces and 20%
  of the hashes. Its folder began with whole, cut, shifted, swapped and foreign files. Every copy came
  out right, as it did when the server was killed and started again, with the same or other piece sizes.
- A simulated musician who follows README.md's advice, at six notes a second, on a piano of 10 GB.
  Every note sounded after 3.0 MB, `keys 48 72` was finished after 17 minutes, and the whole after 60.
  With that range and the pedal, 59 of 21,540 notes were cut.
- The largest WAV, of just over 4 GiB: resuming, cutting a voice to the millisecond, and its last pieces.
  Pieces of one byte. Float, extensible and compressed formats, and megabytes of zeros among the chunks.
- A file changed or cut while the server starts. The folder removed or renamed and then put back while
  it runs, and a recording replaced by a pipe, a folder or a link that leads outside.
- On 128 keys at 127 strengths with `--max-shift 127`, floods of `play`, `hello`, `start` and `next`,
  and 100 clients that never read. Another client waited 4 ms at most.
