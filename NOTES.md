# Notes

## Open questions
- **Should every flipped bit be noticed?** SPEC.md asks only that unassigned words are reported, and
  a full dictionary leaves just 3 of the 4,096 unassigned. So nearly every flip gives a wrong phrase
  with no report. No checksum was added, since SPEC.md calls for none. A link that needs to know
  has to put one around the stream.
- **Should a stream that's cut short always be noticed?** SPEC.md's promise assumes that no bits are
  dropped, but a balloon's link can be lost. In trials, a fifth to nearly a half of all cuts ended
  in wrong observations with no report. Noticing them takes a length or an end mark, which changes the
  format. An Encoder that's never finished does the same harm. Declaring it `must finish` would stop
  that from compiling, but would also refuse callers that give up on a stream.
- **Should `decode` take a limit on its output?** It has none, since SPEC.md gives none. With a 99%
  dictionary, 1.5 MB of noise decodes to 220 MB, so enough of it would use up the memory.

## Rules that must always hold
1. An undamaged stream decodes to exactly what went in, even if it ends partway through a phrase.
2. A flipped bit spoils only the word that it lands in. Every other word yields its original phrase,
   and that includes the last phrase of the stream.
3. Every unassigned word is reported as damage, and nothing that arrives can crash the decoder,
   so long as its output fits in memory.
4. The dictionary grows by extending the likeliest phrase, until twelve-bit words can name no more.
5. The same frequencies give the same dictionary, on the balloon and on the ground.
6. A hundred million skewed observations take seconds at most, and nothing is allocated per word.

## Other rules
- An empty stream is two bytes, which are its closing word.
- The four padding bits belong to no word. A flip there changes nothing, and isn't reported.
- An unassigned word yields no observations, and decoding carries on. A closing word is unassigned
  if it's 682 or more.
- A length that no encoder writes (0 bytes, or 1 more than a multiple of 3) is reported as an
  incomplete word, and the whole words before it are decoded as ordinary ones.
- Streams can't be joined end to end, since only the last word is read as a closing word.
- An Encoder's `push` appends every pair of words that's complete. Only an odd word waits.
- A Decoder holds back up to two words until it has more bytes or is finished. A report's `position`
  is in the `Decoded` that the call was given, and its `word_index` is from the start of the stream.
