# tunstall
A Tunstall coder that packs a weather balloon's ice-particle classes into twelve-bit words. Each word
names a phrase of observations and is decoded by one lookup, so a flipped bit spoils one phrase and
never throws the rest out of step.

Add it to a program with `stet add PATH/TO/THIS/FOLDER balloon/tunstall`, and then:

```stet
import balloon/tunstall { Dictionary, Frequencies, Shape }

fn main() {
  // Both ends build the dictionary from the same frequencies.
  dictionary = Dictionary.new(Frequencies { plate: 90, column: 7, needle: 3 })

  seen = List.filled(100, Shape.plate) + [Shape.needle, :stellar, :plate]
  stream = tunstall.encode(dictionary, seen)

  decoded = tunstall.decode(dictionary, stream)
  for damage in decoded.damage { Log.line("{damage}") }
  Console.print("{decoded.observations.size} observations came in {stream.size} bytes")
}
```

**Most flipped bits aren't noticed.** They give another valid phrase, since only 3 words are
unassigned. If you need to know that a stream arrived intact, send a checksum with it.

**A stream has to be whole.** Its last word is read as the closing word. So one that's cut short, or
whose Encoder was never finished, may end with observations that weren't made, and no report. If you
know that the link was lost, give the bytes to a Decoder and don't call `finish`. That loses at most
the last two words that arrived, and makes nothing up.

**`decode` has no limit on its output.** One word can name 682 observations, so a megabyte can
become 455. For bytes that you don't trust, use a Decoder, and clear its `Decoded` after each packet.

| Call | What it does |
|-|-|
| `Frequencies { plate: 90, … }`, `Frequencies.of(sample)` | Says how often each class is seen. One that's left at zero can still be sent. |
| `Dictionary.new(frequencies)` | Grows the dictionary, in a millisecond or two. It fails if every frequency is zero. |
| `encode(dictionary, observations)` | Returns a whole stream's bytes. |
| `decode(dictionary, stream)` | Returns the `observations`, and a `damage` list with the place of each gap. |
| `Encoder.new(dictionary)`, `push`, `finish` | Encodes observations as they're made. |
| `Decoder.new(dictionary)`, `push`, `finish` | Decodes bytes as they arrive. |
| `dictionary.phrase(word)`, `closing_phrase(word)` | Looks up one word. |

demo/main.stet flies a simulated balloon with an Encoder and a Decoder, and shows what damage does.
Build and run it with `stet build demo/main.stet -o tmp/demo && tmp/demo`.

## The format
- **Classes.** A `Shape` is a plate, column, needle, stellar, spatial_dendrite, capped_column or
  irregular, in that order.
- **Dictionary.** Start with a list that holds the empty phrase. Remove the likeliest phrase, or the
  earliest of those that tie, and append its seven extensions. Doing that 682 times leaves 4,093
  phrases, and once more wouldn't fit. A phrase's word is its place in the list. Its likelihood is
  its parent's times (frequency / total), in 64-bit floats.
- **The last phrase.** Every stream ends with one *closing word*, which names the part of a phrase
  that's left over. That's always one of the 682 phrases that were removed, numbered in that order,
  so 0 means that nothing was left. There's no length or header, whose damage would affect other words.
- **Packing.** Highest bit first, so the words ABC and DEF are the bytes AB CD EF. An odd last word is
  followed by four zero bits.

## Speed
bench/flights.stet times flights of 100,000,000 observations. These are typical times on four cores,
in milliseconds. The payload pushes 1 to 200 observations at a time, and the ground 64 bytes.

| Commonest class | Bits each | Count | `encode` | `decode` | Payload | Ground |
|-|-:|-:|-:|-:|-:|-:|
| 99% | 0.120 | 3 | 7 | 6 | 42 | 21 |
| 90% | 0.756 | 3 | 15 | 8 | 74 | 30 |
| 75% | 1.416 | 3 | 26 | 11 | 108 | 37 |
| One in seven | 2.914 | 3 | 80 | 20 | 320 | 60 |

- `Frequencies.of`, `encode` and `decode` use every core on a long input, and give the same answers
  on any number. On one core they take about three and a half times as long. An Encoder or a Decoder
  stays on the caller's thread.
- The encoder makes one lookup for each observation that isn't of the commonest class (hops.stet), so
  the more skewed a flight is, the quicker it goes.
- The decoder fills its output with the commonest class, and then writes the rest of each phrase with
  two stores (stamps.stet). Much of the ground's time above goes on getting memory for a whole
  flight, which a caller avoids by clearing its `Decoded` after each packet.

## What's proved
These hold for every dictionary and every input, on one core and on several, short of running out of
memory. The claims are on the calls themselves, and those about several calls are in proved.stet.

**Sending and receiving**
- `decode` returns exactly what `encode` was given, with no damage, wherever the stream ends.
- `encode` returns the words of a plain walk down the tree, then the closing word, packed as above.
- For any bytes, `decode` returns each word's phrase, in order, and nothing else. It reports every
  unassigned word, and nothing else but an impossible length, each with the right `word_index` and
  `position`.
- If bits are flipped and none are added or dropped, each word that no flip landed in yields the
  phrase that was sent. If the stream was sound when it was sent, only words that were hit are
  reported.
- An Encoder that's fed in pieces of any sizes writes the bytes that `encode` does, and each `push`
  appends every pair of words that's complete.
- A Decoder that's fed any bytes in pieces of any sizes, into one `Decoded`, gives the observations
  and reports that `decode` does. Given some other `Decoded`, a call keeps what that holds, appends
  the same phrases, and counts each `position` from the start of that one.

**The dictionary**
- `Frequencies.of` counts correctly.
- `Dictionary.new` fails only if every frequency is zero.
- The phrase that's extended is always the likeliest, or the earliest of those that tie, by the
  rounded likelihoods above. So no phrase that has a word is likelier than one that was extended.
- Words 0 to 4,092 and closing words 0 to 681 are assigned, and no others.
- The encoder's and the decoder's tables agree with the tree, in which each step adds its own class
  to the phrase so far.

**Crashes and time**
- None of the calls in the table above can panic, with one exception. A Decoder's `push` may stop at
  its check that a stream has at most 2^56 words. No stream that would fit in memory reaches that.
- `Frequencies.of`, `Dictionary.new`, `encode`, `decode`, `push` and `finish` always end.
- The loops that walk the tree, pack a group of words, measure a share and write phrases from the
  decoder's table never allocate.

The proofs take the standard library's claims as given, that a parallel loop has a plain loop's
result, and that the caller's task isn't canceled.

## What's only tested
The tests compare the coder with a plain one, in plain.tests, on chosen and generated inputs.
- Which number each phrase gets. The proofs show that the two ends agree, and not that the words are
  in the order above, as another program would need them to be.
- That `Frequencies.get` reads the field that's named for the class. The claims on counts and
  likelihoods rely on it.
- That the rest of the coder allocates nothing per word. Once the caller's lists have grown, an
  Encoder and a Decoder allocate nothing at all, even on the decoder's slow path. `encode`
  allocates little but its result and a few lists that it reuses, and `decode` little but its result.
- The text of a damage report.
- The speed, and the built program's answers on several cores, by test/hundred_million.stet.
