# Notes

## Rules that must always hold
1. An undamaged stream decodes to exactly what went in, even if it ends partway through a phrase.
2. A flipped bit spoils only the word that it lands in, in a bare stream or a doubtful frame. Every
   other word yields its original phrase, and that includes the last phrase of the stream.
3. Every unassigned word is reported as damage.
4. Nothing that arrives can crash the decoder or a Receiver, so long as its output fits in memory.
5. The dictionary grows by extending the likeliest phrase, until twelve-bit words can name no more.
   Frequencies in the same proportions give the same one, on the balloon and on the ground.
6. A hundred million skewed observations take seconds at most, and nothing is allocated per word.
   That goes for each end of a link with 64-byte frames too, even if every other frame is lost,
   their order is reversed, or each has one or two flipped bits.
7. However a flight's frames are lost, repeated or reordered, each trusted observation is the one
   made at that index, and is yielded once. The missing ranges are exactly the rest, up to the
   furthest reach. Those frames never conflict, even with up to three flipped bits in each.
8. A frame with two or three flipped bits is never trusted, and a caller can't mistake its guesses
   for trusted observations. This outranks repairs, so a packet that's three flips from a sound
   frame stays doubtful.
9. A repaired frame yields just what the undamaged frame would have, and leaves the Receiver knowing
   the same.
10. Only a trusted frame changes a Receiver's missing ranges, its length or its later verdicts. The
    one other thing that it remembers is a conflict, after which it never calls its flight complete.
11. A Receiver keeps no observations, and its memory grows with the gaps, not the flight.
12. The sizes of the pieces that a Sender is given don't affect its frames.

## Other rules
- A bare stream's four padding bits belong to no word. A flip there changes nothing, and isn't
  reported.
- A length that no encoder writes (0 bytes, or 1 more than a multiple of 3) is reported as an
  incomplete word, and the whole words before it are decoded as ordinary ones.
- Streams can't be joined end to end, since only the last word is read as a closing word.
- A Decoder holds back up to two words until it has more bytes or is finished. A report's
  `word_index` is from the start of the stream, whichever `Decoded` it goes into.
- Three bytes hold two words, and so do four. So a size of 14, 17, 20 and so on gives the same frames
  as the size below it.
- A Receiver judges and repairs a frame that no Sender writes like any other:
  - An empty frame that isn't the last shares no index, so it's trusted each time that it comes,
    unless it's past the last frame's end, where it's conflicting. It can move the furthest reach,
    and never splits a gap.
  - A frame may reach past 2^40, and its padding bits needn't be zero if its check covers them.
