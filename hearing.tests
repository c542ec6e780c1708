// What the Receiver's test files share. These give its answers as values that can be compared.

import ./examples { usual }
import ./helpers { frames_of }
import ./plain_link { Heard, Link }
import ./tunstall { Gap, Receiver, Reception, Shape }

// It writes the frames that no Sender would.
pub const link = Link.new(usual)

pub fn hear(edit receiver: Receiver, packet: [u8]) -> Heard {
  var reception = Reception.new()
  receiver.receive(packet, edit reception)
  heard_in(reception)
}

pub fn heard_in(reception: Reception) -> Heard {
  match reception.verdict() {
    :unreadable => :unreadable
    :doubtful(frame) => :doubtful(frame.guesses.list(), frame.damage.list())
    :surplus => :surplus
    :conflicting => :conflicting
    :trusted(frame) if frame.is_repaired => :repaired(frame.first_index, frame.observations.list())
    :trusted(frame) => :trusted(frame.first_index, frame.observations.list())
  }
}

pub data Known { missing: List<Gap> = [], length: Int? = none, is_complete: Bool = false }

pub fn known(receiver: Receiver) -> Known {
  Known {
    missing: receiver.missing(),
    length: receiver.length(),
    is_complete: receiver.is_complete(),
  }
}

// The frame with its bytes from `at` on overwritten.
pub fn changed(frame: [u8], at: Size, bytes: [u8]) -> List<u8> {
  frame[..at] + bytes + frame[at + bytes.size..]
}

// The frames of 100 stellars, which begin at 0, 35 and 70.
pub fn stellar_frames() -> (List<u8>, List<u8>, List<u8>) {
  [s1, s2, s3] = frames_of(usual, 64, stellars(100)) else panic("there should be three frames")
  (s1, s2, s3)
}

pub fn stellars(count: Size) -> List<Shape> { List.filled(count, Shape.stellar) }
