# Notes

## Rules that must always hold
1. An undamaged stream decodes to exactly what went in, even if it ends partway through a phrase.
2. A flipped bit spoils only the word that it lands in. Every other word yields its original phrase,
   and that includes the last phrase of the stream.
3. Every unassigned word is reported as damage, and nothing that arrives can crash the decoder,
   so long as its output fits in memory.
4. The dictionary grows by extending the likeliest phrase, until twelve-bit words can name no more.
5. Frequencies in the same proportions give the same dictionary, on the balloon and on the ground.
6. A hundred million skewed observations take seconds at most, and nothing is allocated per word.
   That goes for each end of a link with 64-byte frames too, even if every other frame is lost,
   their order is reversed, or each has one or two flipped bits.
7. However a flight's frames are lost, repeated or reordered, each trusted observation is the one
   made at that index, and is yielded once, whether or not its copies were repaired. The missing
   ranges are exactly the rest, up to the furthest reach.
8. A frame with two or three flipped bits is never trusted, and its other words still yield
   their phrases. A caller can't mistake those for trusted observations. This outranks repairs, so a
   packet that's three flips from a sound frame stays doubtful.
9. No packet can crash a Receiver, and only a trusted frame changes what it knows, apart from rule 13.
10. A Receiver keeps no observations, and its memory grows with the gaps, not the flight.
11. The sizes of the pieces that a Sender is given don't affect its frames.
12. A repaired frame yields just what the undamaged frame would have, and leaves the Receiver knowing
    the same.
13. A Receiver that has found a frame conflicting never calls its flight complete. Its missing
    ranges, its length and its later verdicts are as if that frame hadn't come.
14. A flight's own frames never conflict, however they're lost, repeated or reordered, even with up
    to three flipped bits in each.

## Other rules
- A bare stream has no check, end mark or output limit, by the owner's choice. Frames supply them.
- An empty stream is two bytes, which are its closing word.
- The four padding bits belong to no word. A flip there changes nothing, and isn't reported.
- An unassigned word yields no observations, and decoding carries on. A closing word is unassigned
  if it's 682 or more.
- A length that no encoder writes (0 bytes, or 1 more than a multiple of 3) is reported as an
  incomplete word, and the whole words before it are decoded as ordinary ones.
- Streams can't be joined end to end, since only the last word is read as a closing word.
- An Encoder's `push` appends every pair of words that's complete. Only an odd word waits.
- A Decoder holds back up to two words until it has more bytes or is finished. A report's `position`
  is in the `Decoded` that the call was given, and its `word_index` is from the start of the stream.
- Three bytes hold two words, and so do four. So a size of 14, 17, 20 and so on gives the same frames
  as the size below it.
- A refused piece changes nothing, so a shorter one can follow, and the flight can still be finished.
- A Receiver judges a frame that no Sender writes by the same five verdicts:
  - An empty frame that isn't the last shares no index, so it's trusted each time that it comes,
    unless it's past the last frame's end, where it's conflicting. It can move the furthest reach,
    and never splits a gap.
  - A frame may reach past 2^40, and its padding bits needn't be zero if its check covers them.
  - Such a frame is repaired like any other, and rule 8 protects it too. A frame is *sound* if it's
    readable, passes its check, and has a first byte of 0 or 1 and no unassigned word.
- Whether a packet is repaired depends on its bytes and the dictionary, and not on earlier packets.
- A surplus or conflicting verdict doesn't say whether its frame was repaired.
