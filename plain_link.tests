// A slow and obvious link, which the tests compare the real one with. It uses `encode` and `decode`
// for the bare streams, and shares nothing else with it.

import ./plain
import ./tunstall { Damage, Dictionary, Gap, Shape }

// Carries a CRC-32 on, a bit at a time.
fn crc32(earlier: u32, bytes: [u8]) -> u32 {
  var register = ~earlier
  for byte in bytes {
    register ^= u32(byte)
    for _ in 0..8 {
      register = (register >> 1) ^ (if register % 2 == 1 { 0xedb8_8320 } else { 0 })
    }
  }

  ~register
}

pub data Link { dictionary: read Dictionary, signature_crc: u32 }

pub fn Link.new(dictionary: Dictionary) -> Link {
  var signature = List<u8>()
  for word in 0..682 {
    phrase = dictionary.closing_phrase(u16(word)) else panic("no closing phrase")
    signature += phrase.map(shape => u8(Int(shape))) + [255]
  }

  Link { dictionary, signature_crc: crc32(0, signature) }
}

// A frame with a good check, whatever its other parts are.
pub fn Link.seal(self, first_byte: u8, index: Int, stream: [u8]) -> List<u8> {
  var bytes: List<u8> = [first_byte]
  bytes.extend(u64(index).be_bytes()[3..])
  bytes.extend(stream)
  bytes + crc32(@signature_crc, bytes).be_bytes()
}

pub fn Link.frame(self, is_last: Bool, index: Int, observations: [Shape]) -> List<u8> {
  @seal(u8(Int(is_last)), index, tunstall.encode(@dictionary, observations))
}

pub fn flipped(packet: [u8], bits: [Int]) -> List<u8> {
  var bytes = copy packet
  for bit in bits { plain.flip(edit bytes, bit) }
  bytes
}

fn Link.mismatch(self, packet: [u8]) -> u32 {
  crc32(@signature_crc, packet[..packet.size - 4]) ^ packet.load_be32(packet.size - 4)
}

pub fn Link.is_sound(self, packet: [u8]) -> Bool {
  @mismatch(packet) == 0
    and packet[0] <= 1
    and tunstall.decode(@dictionary, packet[6..packet.size - 4]).damage.is_empty()
}

// The sound frame that's one flip away, unless another is three away.
fn Link.repaired(self, packet: [u8]) -> List<u8>? {
  nearby = List.filled_by(8 * packet.size, bit => flipped(packet, [bit]))
  frame = try nearby.first_where(one => @is_sound(one))

  // A flip changes the mismatch in the same way whatever else is flipped, so two give the third.
  mismatch = @mismatch(packet)
  changes = nearby.map(one => @mismatch(one) ^ mismatch)
  var bits = Map<u32, Int>()
  for bit, change in changes { bits[change] = bit }
  for a in 0..changes.size {
    for b in 0..a {
      c = bits.get(mismatch ^ changes[a] ^ changes[b]) else continue
      if c < b and @is_sound(flipped(packet, [a, b, c])) { return none }
    }
  }

  frame
}

pub data Payload {
  link: Link,
  size: Int,
  index: Int = 0,
  waiting: List<Shape> = [],
  sent: List<List<u8>> = [],
}

pub fn Payload.push(edit self, observations: [Shape]) {
  for shape in observations {
    if 10 + tunstall.encode(@link.dictionary, @waiting + [shape]).size > @size { @flush() }
    @waiting.push(shape)
  }
}

pub fn Payload.flush(edit self) {
  if @waiting.is_empty() { return }
  @sent.push(@link.frame(false, @index, @waiting))
  @index += @waiting.size
  @waiting.clear()
}

pub fn Payload.finish(edit self) { @sent.push(@link.frame(true, @index, @waiting)) }

// A Verdict that owns what it yields. A trusted frame that was repaired has a case of its own.
pub type Heard =
  | unreadable
  | doubtful(List<Shape>, List<Damage>)
  | surplus
  | conflicting
  | trusted(Int, List<Shape>)
  | repaired(Int, List<Shape>)

data Kept { is_last: Bool, index: Int, reach: Int }

// It remembers every frame that it has trusted.
pub type Ground { link: Link, kept: List<Kept>, conflicts: Int }

pub fn Ground.new(link: Link) -> Ground { Ground { link, kept: [], conflicts: 0 } }

pub fn Ground.receive(edit self, packet: [u8]) -> Heard {
  if packet.size < 12 or packet.size > 1024 { return :unreadable }
  stream = packet[6..packet.size - 4]
  if stream.size * 8 % 12 > 4 { return :unreadable }

  var index = 0
  for byte in packet[1..6] { index = index * 256 + byte }
  decoded = tunstall.decode(@link.dictionary, stream)
  if packet != @link.seal(packet[0], index, stream) or packet[0] > 1 or decoded.damage.size > 0 {
    sent = @link.repaired(packet) else return :doubtful(decoded.observations, decoded.damage)
    heard = @receive(sent)
    return if heard is :trusted(first, seen) { :repaired(first, seen) } else { heard }
  }

  frame = Kept { is_last: packet[0] == 1, index, reach: index + decoded.observations.size }
  all = @kept + [frame]
  if @kept.any(other => max(other.index, frame.index) < min(other.reach, frame.reach))
      or all.count(one => one.is_last) > 1
      or all.any(last => last.is_last and all.any(other => other.reach > last.reach)) {
    if @could_be_repeat(frame) { return :surplus }
    @conflicts += 1
    return :conflicting
  }

  @kept.push(frame)
  :trusted(index, decoded.observations)
}

fn Ground.could_be_repeat(self, frame: Kept) -> Bool {
  for index in frame.index..frame.reach {
    if not @kept.any(one => one.index <= index < one.reach) { return false }
  }

  if @length() is some(length) and frame.reach > length { return false }
  not frame.is_last or @length() == frame.reach
}

pub fn Ground.missing(self) -> List<Gap> {
  var gaps = List<Gap>(), done = 0
  for frame in @kept.filter(one => one.index < one.reach).sorted_by(one => one.index) {
    if done < frame.index { gaps.push(Gap { first: done, last: frame.index - 1 }) }
    done = frame.reach
  }

  furthest = @kept.map(one => one.reach).max() else 0
  if done < furthest { gaps.push(Gap { first: done, last: furthest - 1 }) }
  gaps
}

pub fn Ground.length(self) -> Int? { @kept.first_where(one => one.is_last)?.reach }

pub fn Ground.is_complete(self) -> Bool {
  @length() is not none and @missing().is_empty() and @conflicts == 0
}
