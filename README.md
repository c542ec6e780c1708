# tunstall
A Tunstall coder that packs a weather balloon's ice-particle classes into twelve-bit words. Each word
names a phrase of observations and is decoded by one lookup, so a flipped bit spoils one phrase and
never throws the rest out of step.

Add it to a program with `stet add PATH/TO/THIS/FOLDER balloon/tunstall`, and then:

```stet
import balloon/tunstall { Dictionary, Frequencies, Shape }

fn main() {
  // Both ends build the dictionary from the same frequencies.
  dictionary = Dictionary.new(Frequencies { plate: 90, column: 7, needle: 3 })

  seen = List.filled(100, Shape.plate) + [Shape.needle, :stellar, :plate]
  stream = tunstall.encode(dictionary, seen)

  decoded = tunstall.decode(dictionary, stream)
  for damage in decoded.damage { Log.line("{damage}") }
  Console.print("{decoded.observations.size} observations came in {stream.size} bytes")
}
```

**Most flipped bits aren't noticed.** They give another valid phrase, since only 3 words are
unassigned. If you need to know that a stream arrived intact, send a checksum with it.

| Call | What it does |
|-|-|
| `Frequencies { plate: 90, … }`, `Frequencies.of(sample)` | Says how often each class is seen. One that's left at zero can still be sent. |
| `Dictionary.new(frequencies)` | Grows the dictionary, in under a millisecond. It fails if every frequency is zero. |
| `encode(dictionary, observations)` | Returns a whole stream's bytes. |
| `decode(dictionary, stream)` | Returns the `observations`, and a `damage` list with the place of each gap. |
| `Encoder.new(dictionary)`, `push`, `finish` | Encodes observations as they're made. |
| `Decoder.new(dictionary)`, `push`, `finish` | Decodes bytes as they arrive. |
| `dictionary.phrase(word)`, `closing_phrase(word)` | Looks up one word. |

demo/main.stet flies a simulated balloon with an Encoder and a Decoder, and shows what damage does.
Build and run it with `stet build demo/main.stet -o tmp/demo && tmp/demo`.

## The format
- **Classes.** A `Shape` is a plate, column, needle, stellar, spatial_dendrite, capped_column or
  irregular, in that order.
- **Dictionary.** Start with a list that holds the empty phrase. Remove the likeliest phrase, or the
  earliest of those that tie, and append its seven extensions. Doing that 682 times leaves 4,093
  phrases, and once more wouldn't fit. A phrase's word is its place in the list. Its likelihood is
  its parent's times (frequency / total), in 64-bit floats.
- **The last phrase.** Every stream ends with one *closing word*, which names the part of a phrase
  that's left over. That's always one of the 682 phrases that were removed, numbered in that order,
  so 0 means that nothing was left. There's no length or header, whose damage would affect other words.
- **Packing.** Highest bit first, so the words ABC and DEF are the bytes AB CD EF. An odd last word is
  followed by four zero bits.

## Speed
test/hundred_million.stet times 100,000,000 observations. These are typical figures for one core.

| Plates | Bits each | Entropy | Encode | Decode |
|-|-:|-:|-:|-:|
| 99% | 0.120 | 0.100 | 0.14 s | 0.05 s |
| 90% | 0.756 | 0.659 | 0.16 s | 0.06 s |
| One in seven | 2.914 | 2.807 | 0.25 s | 0.13 s |

## What's proved
These hold for every dictionary and every input, short of running out of memory.
- `decode` returns exactly what `encode` was given, with no damage, wherever the stream ends.
- For any bytes, `decode` returns each word's phrase, in order, and nothing else. That phrase depends
  only on the word's own twelve bits and on whether it's the last, so flipped bits spoil only the
  words that they land in.
- `decode` reports every unassigned word by its index, and nothing else but an impossible length.
- `encode` and `decode` always finish, and can't panic. An Encoder can't panic either, and a Decoder
  only after 2^56 words.
- `Dictionary.new` can't panic, and fails only if every frequency is zero.
- The loops that walk the tree, pack words and copy phrases never allocate. The output lists grow
  outside them, as any List does.

## What's only tested
- That the likeliest phrase is the one extended, and that the words are numbered as above. The tests
  compare the dictionary and the bytes with a plain coder, in plain.tests.
- That an Encoder or a Decoder that's fed in pieces gives the same as `encode` or `decode`.
- The `position` in a damage report.
- The speed.
