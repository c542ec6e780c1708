# Reviews

## 2027-01-06, at a1a0a88, after repairs were added
**No bug was found.** But repairs bring a risk that nothing had named, which is the first case below.

### What was tried
A built caller, which added the package as README.md says, was compared with a separate model of
README.md's format. Both of README.md's examples build and run.
- 150 sets of frequencies, with ties, zeros, a single class and counts of 2^56. Streams of 0 to
  4,194,305 observations went whole and in pieces, clean, flipped and cut short. Everything agreed.
- Frames of 13 to 1,024 bytes with flushes, and 31,530 packets that were repeated, reordered, flipped,
  cut, lengthened or made by hand, with some frames lost. Every frame, verdict and gap agreed.
- Every single flip of a frame at seven sizes from 375 to 1,024 bytes, which bears out README.md's
  table. All 191,932 ways for three flips to look like one in 1,024 bytes were doubtful.
- A hundred million observations. Bare streams took under 0.3 s, even with an ill-suited dictionary.
  Frames of 13, 64 and 1,024 bytes took under 3 s at each end, whether late, reversed or flipped.

### For the owner to decide
Each was seen, and the worst is first. Frequencies are for plate, column, needle and stellar, and are
90, 7, 3, 0 unless given. Bits are counted from 0, at the highest of the first byte.

1. **A ground with the wrong dictionary may trust much of a flight, as repaired.** The balloon has
   882, 87, 24, 7 and the ground 888, 84, 22, 6. Plate, column, needle is sent as
   `01 00 00 00 00 00 05 60 00 E5 C9 DD A6`, and arrives undamaged. It's trusted and repaired, as
   column, spatial_dendrite at index 65,536. Of 1,824 undamaged frames at size 64, 1,123 were trusted,
   all wrong, and the rest were surplus. Before repairs (8069dc6), every one was doubtful.

   Such pairs are rare: a search found 98 among 852 million at 64 bytes. But for such a pair it
   happens to nearly every frame. It isn't counted as a bug, since the same bytes could be the
   ground's own frame with one flip, which the ticket says to repair. The comment on `Verdict` still
   says that another dictionary's frames are doubtful. Is the risk acceptable?
2. **One wrong repair can shut out the rest of a flight.** Send 100 stellars at size 64, and flip
   bits 150, 176, 212 and 299 of the first frame. It's trusted and repaired as the *last* frame, with
   47 observations where 35 were sent, and the flight is complete with length 47. All three undamaged
   frames are then surplus. Before repairs it was doubtful, and they were trusted. About one in
   2.8 million sets of four flips is wrongly repaired at 64 bytes, where README.md gave one in eight
   million for all heavier damage. Only a few of those end the flight. Should a frame that contradicts
   a trusted one be told apart from a mere repeat?
3. **A stray frame from another flight does the same.** After the only frame of a flight of ten
   spatial_dendrites, the flight is complete with length 10, and the 100 stellars are all surplus.
   README.md warns of this.
4. **Long frames are seldom repaired,** though the ticket asks for any single flip. Of a 1,024-byte
   frame's 8,192 single flips, 21 were repaired. This is NOTES.md's open question.
5. **A bare stream can be wrong with no report.** Stellar, spatial_dendrite, capped_column, irregular
   is `00 00 01 00 20 03 00 00`. Cut to three bytes, it decodes as stellar, plate. README.md warns of
   this, and NOTES.md says that it's the owner's choice.

## 2027-01-06, at 32dd31e, where the review above didn't look
**No bug was found.**

### What was tried
- **A radio's other faults,** in 165,746 packets: idle patterns, a slipped bit, every change of two or
  more bits in one byte, and frames that were padded, joined, spliced, inverted, faded to zeros or cut
  at either end. None was trusted. An unfinished Decoder made nothing up at any cut of three streams.
- **Canceled tasks,** which the proofs leave out. `encode`, `decode` and `Frequencies.of` gave the same
  answers there, in eight callers at once, and after a call was stopped for its time or memory.
- **Sizes past 2^32.** Two flights of 4.3 billion observations came back whole, one from a 6.4 GB
  stream. A link carried 4.4 billion in 6 MB of memory, with every other frame repaired. Frames that
  reach 2^40 were received correctly. A Sender wasn't run to that limit, which would take hours.
- **Other builds.** A caller's plain, development, release, no-AVX-512, JavaScript and Wasm builds all
  agreed with a separate model, on 30 dictionaries that shared one Outbox and one Reception. (Node
  itself crashed on the Wasm build until given `--no-turbo-fast-api-calls`.) ARM wasn't tried, since
  this kit can't build for it. The package's own release passes, and the demo and the benchmark run.
- **Time and memory.** A hundred million periodic observations took under 0.4 s there and back, and
  under 3 s each way by single observations and bytes. Shuffled, a flight of that size took 0.2 s to
  receive in 64-byte frames, and 9 s in 13-byte ones. Gaps that are filled don't add up in memory.

### For the owner to decide
These are in addition to the five above, with the same conventions. Each was seen, worst first.

1. **One short burst of noise can keep a flight from ever completing.** Send 100 stellars at size 64,
   and change the first frame's second to fourth bytes to `51 A8 FE`, a burst of 22 bits. It's trusted
   and repaired, at index 350,727,569,408. The undamaged last frame is then surplus, the length stays
   unknown, and 70 to 350,727,569,407 is missing. A burst of 20 bits can do likewise.

   A CRC-32 usually catches every burst of up to 32 bits, but here one of 30 passes even with no
   repair. XOR that frame's 59th to 62nd bytes with `61 D8 F4 EE`, and it's trusted, with 52
   observations where 35 were sent. These were found by a search, and README.md warns that four flips
   or more can pass. Does the link have bursts, and should README.md name them?
2. **A radio that pads its packets loses every short frame.** The same flight's last frame has 57
   bytes. With zeros added to make 64, it's doubtful, so its 30 observations and the length never
   arrive. That's as the ticket says, but README.md doesn't tell users to keep each packet's length.
3. **Two dictionaries can have the same check.** The balloon has 650, 66, 80, 15, 24 and the ground
   806, 34, 92, 18, 34, where the fifth is for spatial_dendrite. Plate, column, needle is sent as
   `01 00 00 00 00 00 0D 90 D0 F3 4C B6`. It's trusted and *not* repaired, as nine observations. Of a
   longer flight's 303 frames, 158 were trusted, all wrong. A search found ten such pairs among
   31 billion. README.md only warns of wrong dictionaries whose frames show as repaired.
4. **Bare streams go wrong with no report in more ways.** One stellar is `00 00 00`, and two such
   streams end to end decode as three stellars. With 60 bytes lost from its middle, a stream of
   300,000 observations gave 299,342. A ground with 90, 3, 7 reads plate, column, needle as plate,
   needle, column. NOTES.md rules out the first, and SPEC.md the other two.
5. **Calling `missing` after every packet takes quadratic time,** since it lists every gap afresh.
   With every other 64-byte frame of a hundred million observations lost, that took 11 s.
6. **"Only the proportions matter" fails for huge counts.** That's the comment on `Frequencies`. But
   90, 7 and 3, each times 300,000,000,000,001, grow another dictionary. It follows from README.md's
   64-bit floats, and needs a total over 2^53, which no real sample has.
