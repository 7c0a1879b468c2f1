# Reviews

## 2027-01-07, at ea3363c

I found no bug in the server, and one in the demo client.

### Bug: the demo client says `complete` of a corrupt copy

Serve the demo's piano from tmp/piano with `--piece-bytes 8192`. Download it to a new folder, and
delete one of the copy's files on the way:

    python3 -u demo/fetch.py 127.0.0.1:9000 tmp/copy | { read line; rm tmp/copy/59-2.wav; cat; }
    diff -r tmp/piano tmp/copy

- **The right answer** is to fetch that file again, or to stop with an error. `complete` tells the
  musician that every note has its own recording, and fetch.py says that it "hashes what's on the
  disk, so that the server checks what a player would read".
- **What it did,** 3 times of 3: it printed `16907616 bytes: complete`. 59-2.wav had the right size,
  but its first 16,384 bytes, which are its header and its whole beginning, were zeros.
- **Another way there:** start a second fetch.py on the same folder while the first runs, and stop the
  second soon after it prints `every note sounds`. The first printed `complete` and exited with 0,
  and in three tries 235, 220 and 6 of the 264 files were wrong.

Running it once more mended the zeros, but nothing tells the user to.

### For the owner to decide

I saw each of these. No rule forbids them, and most are deliberate, but they could hurt a user.

1. **A range doesn't hold back everything outside it,** though the ticket says that it does. This is
   NOTES.md's open question. On 88 keys with `keys 48 72`, ten beginnings from outside come before key
   60's. On the ticket's piano, after `keys 65 66` and `hold 0 65 1 63 1 0`, 63b comes before 65a.
2. **A piece that's verified can't be taken back.** If a client's copy of it goes bad later, a wrong
   hash gets `damaged 60 1 600`, yet those 600 bytes stay verified and in the map, and `complete` can
   still come. If that file has more to come and the client hashes it from its disk, the whole
   download stalls: 1,000 `next`s in a row brought `piece 60 1 600 600`. The client has to reconnect.
3. **One changed recording stops the rest of the piano too.** With 60-1.wav replaced under the server,
   three runs of the demo client each ended in `error unreadable`, with just one file of seven. The
   error doesn't tell the client which file. A change that's crafted to keep the CRC gets no error,
   and that piece is just sent again after each report.
4. **A better match can be a shorter note.** On the ticket's piano with all of 63 verified, 60a moves
   key 60 to its own recording. Held at 0, it's cut at `time 557`, where 63 would have played to its end.
5. **A held note can take the link for bytes that aren't sound.** With 60,000 bytes of tags after its
   sound, a voice that had all of its sound got 100 pieces in a row.
6. **A client that reports only whole files can wait forever.** After `damaged` for a file of two
   pieces, `next` got `wait`, until the first piece was reported by itself.
7. **A restart with a longer `--beginning` can silence notes.** With `1s`, a client that had 63a, and so
   the whole keyboard, resumed to an empty map.
8. **Loop points that are cut short are served,** if the size in the file's header leaves them out.
9. **Anyone who can reach the port can download the piano.**

### What I tried

- 679 random pianos and sets of options, against a separate model of the rules. About a million
  commands mixed play, voices, ranges, late and damaged reports, and reconnections. Every reply
  matched, and every download finished.
- The edges of the options, the commands' numbers and a line's length, an error in the middle of a
  pipeline, a half-closed connection, an idle one, and links as slow as 7 KB a second.
- Links to the folder and in it, odd file names, a piano inside a piano, a WAV inside a WAV, cut and
  unpadded files, a file replaced while it's served, and a download into the server's own folder.
- Up to 2,000 clients at once, and servers full to their limit of files or memory with every client
  asking for pieces. None that was let in was dropped.
- 128 keys at 127 strengths, which resumed in 3 s at worst, and kept no other client waiting over
  15 ms. A file of 100 MB in pieces of 256 bytes took 13 s.
