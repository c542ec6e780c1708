# tunstall
This package compresses the classes of ice particle that a weather balloon observes, so that they
can be radioed down a noisy link. It's a Tunstall coder: each twelve-bit *word* names a *phrase* of
observations, so a flipped bit spoils one phrase and never throws the rest out of step.

There are two ways to carry the words.
- **Use [frames](#sending-and-receiving-a-flight) on a radio link.** Each frame is one packet,
  and has a check. The ground learns which observations to trust, when they were made, and which are
  missing.
- **Use a [bare stream](#bare-streams) where the bytes arrive whole and in order,** as in a file.
  It's smaller and quicker, but has no check.

## Sending and receiving a flight
Add the package to a program with `stet add PATH/TO/THIS/FOLDER balloon/tunstall`. A Sender cuts a
flight into frames, and a Receiver takes them in any order.

```stet
import balloon/tunstall { Dictionary, Frequencies, Outbox, Receiver, Reception, Sender, Shape }

fn main() {
  // Both ends build the dictionary from the same frequencies.
  dictionary = Dictionary.new(Frequencies { plate: 90, column: 7, needle: 3 })

  // The balloon sees 100 stellars, and its radio's packets hold up to 64 bytes.
  var sender = Sender.new(dictionary, 64), outbox = Outbox.new()
  sender.push(List.filled(100, Shape.stellar), edit outbox)
  sender.finish(edit outbox)
  Console.print("Sent {outbox.size()} frames.")

  // The ground gets the last frame and then the first. The one between them is lost.
  var receiver = Receiver.new(dictionary), reception = Reception.new()
  for packet in [outbox.frame(2), outbox.frame(0)] {
    receiver.receive(packet, edit reception)
    match reception.verdict() {
      :trusted(frame) => Console.print("Got {frame.observations.size} from {frame.first_index} on.")
      :doubtful(frame) => Console.print("A damaged frame has {frame.guesses.size} guesses.")
      :conflicting => Console.print("Two frames disagree, so what was trusted may be wrong.")
      :unreadable | :surplus => {}
    }
  }

  for gap in receiver.missing() { Console.print("Missing {gap.first} to {gap.last}.") }
  if not receiver.is_complete() { Console.print("The flight isn't complete.") }
}
```

That prints:

```text
Sent 3 frames.
Got 30 from 70 on.
Got 35 from 0 on.
Missing 35 to 69.
The flight isn't complete.
```

For a longer example, with damage and a repair, run
`stet build demo/main.stet -o tmp/demo && tmp/demo`.

| Call | What it does |
|-|-|
| `Frequencies { plate: 90, … }`, `Frequencies.of(sample)` | These say how often each class is seen. Only the proportions matter, and a class that's left at zero can still be sent. |
| `Dictionary.new(frequencies)` | It grows the dictionary, and fails if every frequency is zero. |
| `Sender.new(dictionary, frame_size)` | It fails unless the largest frame size is from 13 to 1,024 bytes. |
| `sender.push(observations, edit outbox)` | It hands over a frame whenever an observation doesn't fit, and begins the next with that one. If the flight would reach 2^40 observations, it refuses them all and changes nothing. |
| `sender.flush(edit outbox)` | It hands over what's waiting, if anything is, and the flight goes on. |
| `sender.finish(edit outbox)` | It hands over the last frame, even an empty one. |
| `Outbox.new()`, `size`, `frame`, `clear` | An Outbox holds the frames, oldest first. Clear it whenever they've been sent. |
| `Receiver.new(dictionary)`, `receive` | A Receiver judges one packet at a time, and keeps no observations. |
| `Reception.new()`, `verdict` | A Reception lends the latest verdict. Copy what you want to keep before the next packet. |
| `receiver.missing()` | It returns the gaps in order, up to the furthest that a trusted frame reaches. Each includes its `first` and its `last`. |
| `receiver.length()` | It returns the flight's length, or none until the last frame is trusted. |
| `receiver.is_complete()` | It says whether the length is known, nothing is missing, and no frame has been conflicting. |

### Verdicts
A frame is *sound* if it's readable, passes its check, and has a first byte of 0 or 1 and no
unassigned word. If one flipped bit keeps a packet from being sound, the Receiver *repairs* it (see
the [limits](#limits) for long ones), and judges the frame that was sent. The verdict is then the
first of these that applies.

| Verdict | When it's given | What it yields |
|-|-|-|
| `unreadable` | The packet is under 12 bytes or over 1,024, or no encoder writes its stream's length. | Nothing |
| `doubtful` | The frame isn't sound. | The `guesses` and `damage` of the bytes that arrived, with no index |
| `surplus` | The next row would apply, but the frame could be a repeat: any indexes that it has are all trusted, and it reaches past no known length. A last frame also needs the length to be known, and equal to its reach. | Nothing |
| `conflicting` | It shares an index with a trusted frame, is a second last frame, or would leave a trusted frame reaching past the last one's end. | Nothing |
| `trusted` | None of the above applies. | Its `first_index` and `observations`, and whether it `is_repaired` |

Only a trusted frame changes the gaps, the length or later verdicts. A conflict means that one of
two frames is badly damaged, or from another flight or dictionary. After one, that Receiver never
calls the flight complete, even if it did before.

## Bare streams
`tunstall.encode(dictionary, observations)` returns a whole stream's bytes.
`tunstall.decode(dictionary, stream)` returns a `Decoded`, which has the `observations` and a
`damage` list that reports each word that yielded nothing.

To work a piece at a time, make an `Encoder.new(dictionary)` or a `Decoder.new(dictionary)`, call
its `push` for each piece, and then call `finish`. To look up one word, call
`dictionary.phrase(word)` or `dictionary.closing_phrase(word)`.

## Limits
### Frames
- **Each packet must arrive at the length that was sent.** A frame doesn't say how long it is, so
  one that's padded, even with zeros, is lost as doubtful or unreadable. The last frame is usually
  short. If your radio pads its packets, carry each one's length, and cut the padding off.
- **Both ends need the same frequencies, and the check can't always tell.** Frames from another
  dictionary are almost always doubtful. But for about one pair of dictionaries in eight million at
  64 bytes, many are wrongly trusted as repaired. About one pair in four billion has the same check,
  so that wrong observations are trusted with no repair.
- **Each flight needs its own Receiver.** A frame doesn't say which flight it's from, so one from
  another flight with the same dictionary may be trusted.
- **Only frames of up to 375 bytes have every single flip repaired.** A longer packet can be one
  flip from one sound frame and three from another, and then stays doubtful. The share that's
  repaired is 79% at 400 bytes, 25% at 511, 1% at 600, and under 1% from 640 on.
- **Four or more flips can be trusted.** That happens to about one such frame in eight million at 64
  bytes (one in three million if it has just four flips), and one in 1.4 million at 375. Nearly all
  are wrong repairs, since only about one in four billion passes without one. The check is no
  defense against forgery.
- **So can one short burst of noise.** Despite a CRC-32's usual promise, a burst of under 32 bits
  can be trusted, with a repair or without, and give wrong observations or a wrong index.
- **A wrong frame stays trusted if it comes first.** It can make good frames surplus or conflicting,
  and the flight seem complete until one conflicts. Even after that, the observations, the length
  and the gaps may be wrong, since a Receiver can't know which frame is right.
- **Only indexes and ends are compared.** A frame with other observations is merely surplus, if it
  could be a repeat by the table above.
- **`missing` lists every gap afresh,** so calling it after each packet is slow when there are many.
- **Small frames are costly.** Each adds ten bytes and a closing word. Full frames make a flight 1%
  larger than its bare stream at 1,024 bytes, 4% at 256 and 20% at 64, and over five times as large
  at 13.
- **One frame can yield up to 461,031 observations.**

### Bare streams
- **Most flipped bits aren't noticed.** They give another valid phrase, since only 3 words are
  unassigned.
- **A stream has to be whole, since it has no end mark.** One that's cut short, or whose Encoder was
  never finished, may end with observations that weren't made, and no report. If you know that it
  was cut, give the bytes to a Decoder and don't call `finish`. That loses at most the last two
  words, and makes nothing up.
- **`decode` has no limit on its output.** One word can name 682 observations, so a megabyte can
  become 455. For bytes that you don't trust, use a Decoder, and clear its `Decoded` after each
  piece.

## The format
- **Classes.** A `Shape` is a plate, column, needle, stellar, spatial_dendrite, capped_column or
  irregular, in that order.
- **Dictionary.** Start with a list that holds the empty phrase. Remove the likeliest phrase, or the
  earliest of those that tie, and append its seven extensions. Doing that 682 times leaves 4,093
  phrases, and once more wouldn't fit. A phrase's word is its place in the list. Its likelihood is
  its parent's times (frequency / total), in 64-bit floats, once the frequencies have been reduced
  to the smallest whole numbers in their proportions.
- **Bare stream.** The observations are cut into phrases, and their words are followed by one
  *closing word*, which names the part of a phrase that's left over. That's always one of the 682
  phrases that were removed, numbered in that order, so 0 means that nothing was left. There's no
  length or header.
- **Packing.** The highest bit comes first, so the words ABC and DEF are the bytes AB CD EF. An odd
  last word is followed by four zero bits.

A frame has these parts, with numbers highest byte first.

| Bytes | Part |
|-|-|
| 1 | 1 in the flight's last frame, and otherwise 0 |
| 5 | The index of its first observation, counted from 0 through the flight |
| 2 to 1,014 | The bare stream of its observations |
| 4 | The CRC-32, as in zip, of the dictionary's signature followed by the bytes above |

The signature isn't sent. It's the 682 closing phrases in order, with a byte for each observation
(plate 0 to irregular 6), and a byte 255 after each phrase.

## Speed
These are typical times in milliseconds for 100,000,000 observations, from bench/flights.stet and
test/framed_flight.stet. The Encoder and the Sender get 1 to 200 observations at a time, and the
Decoder and the Receiver 64 bytes.

| Commonest class | `encode` | `decode` | Encoder | Decoder | Sender | Receiver | Receiver, with a flip in each frame |
|-|-:|-:|-:|-:|-:|-:|-:|
| 99% | 7 | 6 | 42 | 21 | 610 | 19 | 67 |
| 90% | 15 | 8 | 74 | 30 | 640 | 36 | 270 |
| 75% | 26 | 11 | 108 | 37 | 830 | 59 | 500 |

Those bare streams take 0.12, 0.76 and 1.42 bits for each observation. `Frequencies.of`, `encode`
and `decode` use every core on a long input, and take about three and a half times as long on one as
on the four here. The rest stay on the caller's thread. A Receiver takes up to about twice as long
if frames are reversed or late.

## What's proved
These hold for every dictionary and every input, on one core and on several. Each claim is on the
call that it's about, or in laws/ if it's about several. `stet prove` checks them all.

**The dictionary**
- `Frequencies.of` counts correctly, and `Dictionary.new` fails only if every frequency is zero.
- Frequencies in the same proportions give the same dictionary, however large they are.
- The phrase that's extended is always the likeliest, or the earliest of those that tie, by the
  rounded likelihoods above. Words 0 to 4,092 and closing words 0 to 681 are assigned, and no
  others.

**Bare streams**
- `encode` returns the phrases' words and the closing word, packed as above. From those, `decode`
  returns exactly what went in, with no damage.
- For any bytes, `decode` returns each word's phrase, in order, and nothing else. It reports just
  the unassigned words and an impossible length, each with the right `word_index` and `position`.
- If bits are flipped and none are added or dropped, each word that no flip landed in yields the
  phrase that was sent. In a stream that `encode` wrote, only words that were hit are reported.
- An Encoder and a Decoder give what `encode` and `decode` do, whatever the sizes of the pieces. An
  Encoder's `push` appends every pair of words that's complete. A Decoder keeps what a `Decoded`
  already holds, and counts each `position` from the start of that one.

**Frames**
- A Sender refuses and hands over just what its calls above say, and the sizes of the pieces make no
  difference. Its frames follow the format, are never over their size, and carry the flight in order.
- Any packet is judged as the table of verdicts says, after its repair if it gets one, and a sound
  frame is never repaired. Only a trusted frame changes the Receiver, except that it remembers a
  conflict. `missing`, `length` and `is_complete` are right for the frames trusted so far.
- No index is yielded twice, and a flight is never called complete after a conflict.
- However a flight's own undamaged frames are lost, repeated or reordered, each observation that
  arrives is trusted, at the index where it was made. The gaps are exactly the rest, up to the
  furthest reach. The flight is complete just when every observation and the last frame have
  arrived.

**Flipped bits in frames**
- A packet that isn't sound is repaired just when one flip would make it sound, and no three would.
  So a sound frame of up to 375 bytes with any one bit flipped is repaired. A repaired frame gets
  the verdict, index and observations that the undamaged one would have, and leaves the Receiver
  knowing the same.
- A sound frame of any size with two or three flipped bits is doubtful, and each word that no flip
  landed in yields the phrase that was sent.
- A flight's own frames never conflict, in any order, even with up to three flipped bits in each.
- If a flight is called complete, no sound or repaired frame that arrived reaches past its length,
  and each last frame ends there. A surplus frame has no index or length that the Receiver is
  waiting for.

**Crashes and time**
- None of the calls above can panic, with two exceptions. An Outbox's `frame` needs an index below
  its `size`, and a Decoder's `push` may panic if a stream has over 2^56 words.
- `Frequencies.of`, `Dictionary.new`, `encode`, `decode`, `Sender.new`, `Receiver.new`, `push`,
  `flush`, `finish`, `receive` and `missing` always end.
- The inner loops that walk the tree and pack words for the encoder never allocate. Nor do those
  that measure phrases and write them from a table for the decoder.

### What the proofs take as given
- Both ends hold the same dictionary, memory doesn't run out, and the caller's task isn't canceled.
- The claims of the standard library and of `sorted` are true, and a parallel loop has a plain
  loop's result. Four claims also assume that the code that they call returns, and `stet prove`
  lists them.
- The proofs under "Flipped bits in frames" rest on two facts about the check. Two or three flips
  never cancel out, and blind_spots.stet lists every way for three flips to look like one. Each is
  checked by a search that's proved to miss no case. The build runs the first, and a test runs the
  second.

### What's only tested
The tests compare the package with a slow, plain coder and link, in plain.tests and
plain_link.tests. Nothing but tests shows the following.
- The words are numbered as the format says, which another coder would rely on. The proofs only show
  that this package's two ends agree.
- Reducing frequencies whose total is 2^53 or less makes no difference to their dictionary.
- `Frequencies.get` reads the field that's named for the class. The claims on counts and likelihoods
  rely on that.
- Nothing else is allocated per word. An Encoder, a Decoder, a Sender and a Receiver allocate
  nothing once their lists and the caller's have grown, even for repairs.
- A Receiver's memory grows only with its gaps.
- Failures and damage reports have the right texts.
- The built program is quick, and gives the same answers on several cores. The scripts in test/
  check that.
