# tunstall
A Tunstall coder that packs a weather balloon's ice-particle classes into twelve-bit words. Each word
names a phrase of observations and is decoded by one lookup, so a flipped bit spoils one phrase and
never throws the rest out of step. Over a radio link, send the words in [frames](#frames), which tell
the ground which observations to trust, and when they were made.

Add it to a program with `stet add PATH/TO/THIS/FOLDER balloon/tunstall`, and then:

```stet
import balloon/tunstall { Dictionary, Frequencies, Shape }

fn main() {
  // Both ends build the dictionary from the same frequencies.
  dictionary = Dictionary.new(Frequencies { plate: 90, column: 7, needle: 3 })

  seen = List.filled(100, Shape.plate) + [Shape.needle, :stellar, :plate]
  stream = tunstall.encode(dictionary, seen)

  decoded = tunstall.decode(dictionary, stream)
  for damage in decoded.damage { Log.line("{damage}") }
  Console.print("{decoded.observations.size} observations came in {stream.size} bytes")
}
```

That's a *bare stream*, which has no check, end mark or output limit. Frames have all three.

**Most flipped bits in a bare stream aren't noticed.** They give another valid phrase, since only 3
words are unassigned.

**A bare stream has to be whole.** Its last word is read as the closing word. So one that's cut
short, or whose Encoder was never finished, may end with observations that weren't made, and no
report. If you know that the link was lost, give the bytes to a Decoder and don't call `finish`. That
loses at most the last two words that arrived, and makes nothing up.

**`decode` has no limit on its output.** One word can name 682 observations, so a megabyte can
become 455. For bytes that you don't trust, use a Decoder, and clear its `Decoded` after each packet.

| Call | What it does |
|-|-|
| `Frequencies { plate: 90, … }`, `Frequencies.of(sample)` | Says how often each class is seen. Only the proportions matter. One that's left at zero can still be sent. |
| `Dictionary.new(frequencies)` | Grows the dictionary, in a millisecond or two. It fails if every frequency is zero. |
| `encode(dictionary, observations)` | Returns a whole stream's bytes. |
| `decode(dictionary, stream)` | Returns the `observations`, and a `damage` list with the place of each gap. |
| `Encoder.new(dictionary)`, `push`, `finish` | Encodes observations as they're made. |
| `Decoder.new(dictionary)`, `push`, `finish` | Decodes bytes as they arrive. |
| `dictionary.phrase(word)`, `closing_phrase(word)` | Looks up one word. |

demo/main.stet flies a simulated balloon, and shows what damage does to a bare stream, and then to
frames on a lossy link, one of which is repaired. Build and run it with
`stet build demo/main.stet -o tmp/demo && tmp/demo`.

## Frames
A Sender cuts a flight into frames, one for each radio packet. A Receiver takes them in any order.

```stet
import balloon/tunstall { Dictionary, Frequencies, Outbox, Receiver, Reception, Sender, Shape }

fn main() {
  dictionary = Dictionary.new(Frequencies { plate: 90, column: 7, needle: 3 })

  // On the balloon. Call `outbox.clear()` whenever its frames have been sent.
  var sender = Sender.new(dictionary, 64), outbox = Outbox.new()
  sender.push(List.filled(1000, Shape.plate), edit outbox)
  sender.finish(edit outbox)

  // On the ground.
  var receiver = Receiver.new(dictionary), reception = Reception.new()
  for i in 0..outbox.size() {
    receiver.receive(outbox.frame(i), edit reception)
    match reception.verdict() {
      :trusted(frame) => Console.print("{frame.observations.size} from {frame.first_index} on")
      :doubtful(frame) => Log.line("a damaged frame has {frame.guesses.size} guesses")
      :conflicting => Log.line("two frames disagree, so what was trusted may be wrong")
      :unreadable | :surplus => {}
    }
  }

  for gap in receiver.missing() { Log.line("{gap.first} to {gap.last} are missing") }
  if not receiver.is_complete() { Log.line("the flight isn't complete") }
}
```

**Each packet must reach the Receiver at the length that was sent.** A frame doesn't say how long it
is, so one that's padded, even with zeros, is lost as doubtful or unreadable. The last frame is
usually short. If your radio pads its packets, carry each one's length, and cut the padding off.

**Heavier damage can pass the check.** A frame with two or three flipped bits is never trusted. But
four or more can pass, or look like one and be wrongly repaired. That happens to about one such frame
in eight million at 64 bytes (one in three million if it has just four flips), and one in 1.4 million
at 375. Only about one in four billion is trusted without a repair. The check is no defense against
forgery.

**One short burst can pass too.** Don't count on a CRC-32's usual promise about bursts. Here, one
that's shorter than 32 bits can be trusted, with a repair or without, and give wrong observations or
a wrong index.

**The check doesn't always catch a wrong dictionary.** Frames from another dictionary are almost
always doubtful. But for about one pair of dictionaries in eight million at 64 bytes, nearly every
frame seems to have one flip. Many are then trusted as repaired, with wrong observations. And about
one pair in four billion has the same check, so that wrong observations are trusted with no repair,
and nothing shows it. The bytes can't settle this, so make sure that both ends have the same
frequencies.

**Don't mix frames from different flights.** A frame doesn't say which flight it's from, so one from
another flight with the same dictionary may be trusted. Give each flight its own Receiver.

**`missing` lists every gap afresh,** so calling it after each packet is slow when there are many.

| Call | What it does |
|-|-|
| `Sender.new(dictionary, frame_size)` | Fails unless the largest frame size is from 13 to 1,024 bytes. |
| `sender.push(observations, edit outbox)` | Hands over a frame whenever an observation doesn't fit, and begins the next with that one. It refuses the whole piece if the flight would reach 2^40 observations. |
| `sender.flush(edit outbox)` | Hands over what's waiting, if anything is. The flight goes on. |
| `sender.finish(edit outbox)` | Hands over the last frame, even an empty one. |
| `Outbox.new()`, `size`, `frame`, `clear` | Holds the frames that have been handed over, oldest first. |
| `Receiver.new(dictionary)`, `receive` | Judges one packet, and leaves its verdict in a Reception. |
| `Reception.new()`, `verdict` | Lends the latest verdict. Copy what you want to keep before the next packet. |
| `receiver.missing()` | Returns the missing ranges in order, up to the furthest that a trusted frame reaches. Each includes its `first` and its `last`. |
| `receiver.length()` | Returns the flight's length, or none until its last frame is trusted. |
| `receiver.is_complete()` | Says whether the length is known, nothing is missing, and no frame has been [conflicting](#conflicts). |

A packet is [repaired](#repairs) if it can be, and its verdict is then the first of these that
applies. Only a trusted frame changes what the Receiver knows, except that it remembers having found
a conflict. It keeps no observations, and its memory grows only with the gaps.

| Verdict | When | What it yields |
|-|-|-|
| `unreadable` | It's under 12 bytes or over 1,024, or no encoder writes its stream's length. | Nothing |
| `doubtful` | Its check fails, its first byte is over 1, or a word is unassigned. | Its stream's `guesses` and `damage`, with no index |
| `surplus` | The next row would apply, but it could be a repeat: any indexes that it has are all trusted, and it reaches past no known length. A last frame also needs the length to be known, and equal to its reach. | Nothing |
| `conflicting` | It shares an index with a trusted frame, is a second last frame, or would leave a trusted frame reaching past the last one's end. | Nothing |
| `trusted` | Otherwise | Its `first_index` and `observations`, and whether it `is_repaired` |

### Conflicts
A conflicting frame disagrees with one that was trusted, so one of the two is badly damaged, or from
another flight or dictionary. From then on, that Receiver never calls the flight complete, even if it
did before. The missing ranges, the length and later verdicts are as if the frame hadn't come.

**The frame that came first stays trusted,** since a Receiver can't know which is right. So after a
conflict, the observations, the length and the missing ranges that it gives may be wrong.

**Only indexes and ends are compared.** A frame with other observations is merely surplus, if it
could be a repeat by the table above. And a wrong frame isn't noticed until one disagrees with it.

### Repairs
A Receiver puts one flipped bit right, wherever it is in the frame, and judges the frame that was
sent. There's nothing to switch on. Count the trusted verdicts that say `is_repaired` to see a link
getting worse.

A repair has to give a *sound* frame, which passes its check, and has a first byte of 0 or 1 and no
unassigned word. No bit is added or dropped, so an unreadable packet stays unreadable. A doubtful
packet's guesses and reports come from the bytes that arrived.

**Keep frames to 375 bytes if you want every single flip repaired.** A longer packet can be one flip
from one sound frame and three flips from another. Nothing says which was sent, so it stays doubtful.

| Frame size | Up to 375 | 400 | 511 | 600 | 640 to 1,024 |
|-|-:|-:|-:|-:|-:|
| Single flips repaired | All | 79% | 25% | 1% | Under 1% |

## The format
- **Classes.** A `Shape` is a plate, column, needle, stellar, spatial_dendrite, capped_column or
  irregular, in that order.
- **Dictionary.** Start with a list that holds the empty phrase. Remove the likeliest phrase, or the
  earliest of those that tie, and append its seven extensions. Doing that 682 times leaves 4,093
  phrases, and once more wouldn't fit. A phrase's word is its place in the list. Its likelihood is
  its parent's times (frequency / total), in 64-bit floats, once the frequencies have been reduced to
  the smallest whole numbers in their proportions.
- **The last phrase.** Every stream ends with one *closing word*, which names the part of a phrase
  that's left over. That's always one of the 682 phrases that were removed, numbered in that order,
  so 0 means that nothing was left. There's no length or header, whose damage would affect other words.
- **Packing.** Highest bit first, so the words ABC and DEF are the bytes AB CD EF. An odd last word is
  followed by four zero bits.

A frame has these parts, with numbers highest byte first.

| Bytes | Part |
|-|-|
| 1 | 1 in the flight's last frame, and otherwise 0. |
| 5 | The index of its first observation, counted from 0 through the flight. |
| 2 to 1,014 | The bare stream of its observations. |
| 4 | The CRC-32, as in zip, of the dictionary's signature followed by the bytes above. |

The signature isn't sent. It's the 682 closing phrases in order, with a byte for each observation
(plate 0 to irregular 6), and a byte 255 after each phrase.

**A frame costs** ten bytes and a closing word, which is 11.5 bytes, or 12 with padding. Full frames
make a flight 20% larger than its bare stream at 64 bytes, 4% at 256 and 1% at 1,024, and over five
times as large at 13. One frame yields at most 461,031 observations.

## Speed
bench/flights.stet times flights of 100,000,000 observations. These are typical times on four cores,
in milliseconds. The payload pushes 1 to 200 observations at a time, and the ground 64 bytes.

| Commonest class | Bits each | Count | `encode` | `decode` | Payload | Ground |
|-|-:|-:|-:|-:|-:|-:|
| 99% | 0.120 | 3 | 7 | 6 | 42 | 21 |
| 90% | 0.756 | 3 | 15 | 8 | 74 | 30 |
| 75% | 1.416 | 3 | 26 | 11 | 108 | 37 |
| One in seven | 2.914 | 3 | 80 | 20 | 320 | 60 |

- `Frequencies.of`, `encode` and `decode` use every core on a long input, and give the same answers
  on any number. On one core they take about three and a half times as long. An Encoder or a Decoder
  stays on the caller's thread.
- The encoder makes one lookup for each observation that isn't of the commonest class (hops.stet), so
  the more skewed a flight is, the quicker it goes.
- The decoder fills its output with the commonest class, and then writes the rest of each phrase with
  two stores (stamps.stet). Much of the ground's time above goes on getting memory for a whole
  flight, which a caller avoids by clearing its `Decoded` after each packet.

test/framed_flight.stet times such flights in 64-byte frames, on one core. A Sender takes a step for
every observation, so it's slower than an Encoder. A Receiver takes up to about twice as long as
this if the frames are reversed, or every other one is late. A damaged frame costs it up to a step
for each bit, to look for the flip.

| Commonest class | Bits each | Frames | Sender | Receiver | One flip in each | Two in each |
|-|-:|-:|-:|-:|-:|-:|
| 99% | 0.145 | 28,381 | 610 | 19 | 67 | 42 |
| 90% | 0.906 | 176,960 | 640 | 36 | 270 | 280 |
| 75% | 1.693 | 330,578 | 830 | 59 | 500 | 470 |

## What's proved
These hold for every dictionary and every input, on one core and on several, short of running out of
memory. A rule about both ends needs them to hold the same dictionary. The claims are on the calls
themselves, and those about several calls are in proved.stet.

**Bare streams**
- `decode` returns exactly what `encode` was given, with no damage, wherever the stream ends.
- `encode` returns the words of a plain walk down the tree, then the closing word, packed as above.
- For any bytes, `decode` returns each word's phrase, in order, and nothing else. It reports every
  unassigned word, and nothing else but an impossible length, each with the right `word_index` and
  `position`.
- If bits are flipped and none are added or dropped, each word that no flip landed in yields the
  phrase that was sent. If the stream was sound when it was sent, only words that were hit are
  reported.
- An Encoder that's fed in pieces of any sizes writes the bytes that `encode` does, and each `push`
  appends every pair of words that's complete.
- A Decoder that's fed any bytes in pieces of any sizes, into one `Decoded`, gives the observations
  and reports that `decode` does. Given some other `Decoded`, a call keeps what that holds, appends
  the same phrases, and counts each `position` from the start of that one.

**Frames**
- A Sender's frames are laid out as above. Each has as many observations as fit, unless it was
  flushed or is the last, and is handed over by the call that brings one that doesn't. The sizes of
  the pieces make no difference. Only the sizes and pieces named above are refused, and a refused
  piece changes nothing.
- However a payload pushes and flushes, no frame is over its size, and the frames carry the whole
  flight in order.
- Any packet is judged as the table of verdicts says, after its repair if it gets one. Only a trusted
  frame changes the Receiver, except that it remembers a conflict, which only `is_complete` shows.
  `missing`, `length` and `is_complete` are right for the frames trusted so far.
- A Receiver that has found a frame conflicting never calls its flight complete.
- No index is yielded twice, with repairs or without, and a sound frame is never repaired.
- However a flight's frames are lost, repeated or reordered, each observation that arrives is
  trusted, at the index where it was made, and yielded once. The missing ranges are exactly the
  rest, up to the furthest reach, and the flight is complete just when every observation and the
  last frame have arrived. This is proved for the flight's own frames, undamaged. A frame that's
  wrongly trusted can make good ones surplus or conflicting, and the flight seem complete until one
  conflicts.

**Flipped bits in frames**

These take two facts about the check as given: two or three flips never cancel out, and
blind_spots.stet lists every way for three flips to look like one. Each is checked by a search that's
proved to miss no case. The build runs the first search, and a test runs the second.
- A packet that isn't sound is repaired just when one flip would make it sound, and no three would.
- A sound frame of up to 375 bytes with any one bit flipped is repaired. So is a longer one, unless
  the packet is three flips from a sound frame. It gets the verdict, index and observations that the
  undamaged frame would have, says `is_repaired` if it's trusted, and leaves the Receiver with the
  same trusted frames.
- A sound frame of any size with two or three flipped bits is doubtful, and each word that no flip
  landed in yields the phrase that was sent.
- A flight's own frames never conflict, however they're lost, repeated or reordered, even with up to
  three flipped bits in each.
- Whatever packets arrive, if the flight is called complete, no sound or repaired frame among them
  reaches past its length, and each last frame ends there.
- A surplus frame, repaired or not, has no index or length that the Receiver is still waiting for.

**The dictionary**
- `Frequencies.of` counts correctly.
- `Dictionary.new` fails only if every frequency is zero.
- Frequencies in the same proportions give the same dictionary, however large they are.
- The phrase that's extended is always the likeliest, or the earliest of those that tie, by the
  rounded likelihoods above. So no phrase that has a word is likelier than one that was extended.
- Words 0 to 4,092 and closing words 0 to 681 are assigned, and no others.
- The encoder's and the decoder's tables agree with the tree, in which each step adds its own class
  to the phrase so far.

**Crashes and time**
- None of the calls in the tables above can panic, with two exceptions. An Outbox's `frame` needs an
  index below its `size`. A Decoder's `push` may stop at its check that a stream has at most 2^56
  words. No stream that would fit in memory reaches that.
- `Frequencies.of`, `Dictionary.new`, `encode`, `decode`, `Sender.new`, `Receiver.new`, `push`,
  `flush`, `finish`, `receive` and `missing` always end.
- The encoder's inner loops, which walk the tree and pack words, never allocate. Nor do the decoder's,
  which measure phrases and write them from its table. For the rest, including a Sender's walk and a
  repair, allocation is only tested.

The proofs take the claims of the standard library and of `sorted` as given, that a parallel loop has
a plain loop's result, and that the caller's task isn't canceled. Four claims also assume that the
code that they call returns, and `stet prove` lists them.

## What's only tested
The tests compare the coder with a plain one, in plain.tests and plain_link.tests, on chosen and
generated inputs.
- Which number each phrase gets. The proofs show that the two ends agree, and not that the words are
  in the order above, as another program would need them to be.
- That reducing frequencies whose total is 2^53 or less makes no difference to their dictionary.
- That `Frequencies.get` reads the field that's named for the class. The claims on counts and
  likelihoods rely on it.
- That the rest of the coder allocates nothing per word. Once the caller's lists have grown, an
  Encoder and a Decoder allocate nothing at all, even on the decoder's slow path. `encode`
  allocates little but its result and a few lists that it reuses, and `decode` little but its result.
- That a Sender and a Receiver allocate nothing once their lists, the Outbox and the Reception have
  grown, even for repairs, and that a Receiver keeps one range for each gap, and at most one more.
- The text of a damage report, and of a refused size.
- The speed, and the built program's answers on several cores, by the scripts in test/.
