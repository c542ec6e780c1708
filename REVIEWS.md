# Reviews

## 2027-01-06, at a1a0a88, after repairs were added
**No bug was found.** But repairs bring a risk that nothing had named, which is the first case below.

### What was tried
A built caller, which added the package as README.md says, was compared with a separate model of
README.md's format. Both of README.md's examples build and run.
- 150 sets of frequencies, with ties, zeros, a single class and counts of 2^56. Streams of 0 to
  4,194,305 observations went whole and in pieces, clean, flipped and cut short. Everything agreed.
- Frames of 13 to 1,024 bytes with flushes, and 31,530 packets that were repeated, reordered, flipped,
  cut, lengthened or made by hand, with some frames lost. Every frame, verdict and gap agreed.
- Every single flip of a frame at seven sizes from 375 to 1,024 bytes, which bears out README.md's
  table. All 191,932 ways for three flips to look like one in 1,024 bytes were doubtful.
- A hundred million observations. Bare streams took under 0.3 s, even with an ill-suited dictionary.
  Frames of 13, 64 and 1,024 bytes took under 3 s at each end, whether late, reversed or flipped.

### For the owner to decide
Each was seen, and the worst is first. Frequencies are for plate, column, needle and stellar, and are
90, 7, 3, 0 unless given. Bits are counted from 0, at the highest of the first byte.

1. **A ground with the wrong dictionary may trust much of a flight, as repaired.** The balloon has
   882, 87, 24, 7 and the ground 888, 84, 22, 6. Plate, column, needle is sent as
   `01 00 00 00 00 00 05 60 00 E5 C9 DD A6`, and arrives undamaged. It's trusted and repaired, as
   column, spatial_dendrite at index 65,536. Of 1,824 undamaged frames at size 64, 1,123 were trusted,
   all wrong, and the rest were surplus. Before repairs (8069dc6), every one was doubtful.

   Such pairs are rare: a search found 98 among 852 million at 64 bytes. But for such a pair it
   happens to nearly every frame. It isn't counted as a bug, since the same bytes could be the
   ground's own frame with one flip, which the ticket says to repair. The comment on `Verdict` still
   says that another dictionary's frames are doubtful. Is the risk acceptable?
2. **One wrong repair can shut out the rest of a flight.** Send 100 stellars at size 64, and flip
   bits 150, 176, 212 and 299 of the first frame. It's trusted and repaired as the *last* frame, with
   47 observations where 35 were sent, and the flight is complete with length 47. All three undamaged
   frames are then surplus. Before repairs it was doubtful, and they were trusted. About one in
   2.8 million sets of four flips is wrongly repaired at 64 bytes, where README.md gave one in eight
   million for all heavier damage. Only a few of those end the flight. Should a frame that contradicts
   a trusted one be told apart from a mere repeat?
3. **A stray frame from another flight does the same.** After the only frame of a flight of ten
   spatial_dendrites, the flight is complete with length 10, and the 100 stellars are all surplus.
   README.md warns of this.
4. **Long frames are seldom repaired,** though the ticket asks for any single flip. Of a 1,024-byte
   frame's 8,192 single flips, 21 were repaired. This is NOTES.md's open question.
5. **A bare stream can be wrong with no report.** Stellar, spatial_dendrite, capped_column, irregular
   is `00 00 01 00 20 03 00 00`. Cut to three bytes, it decodes as stellar, plate. README.md warns of
   this, and NOTES.md says that it's the owner's choice.
