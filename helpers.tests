// What several test files need from the real coder.

import ./plain
import ./tunstall { Dictionary, Outbox, Sender, Shape }

pub const skewed = Dictionary.new(plain.skewed) catch _ { panic("the frequencies aren't zero") }

// The frames of a flight that's pushed all at once.
pub fn frames_of(dictionary: Dictionary, frame_size: Int, flight: [Shape]) -> List<List<u8>> {
  frames_of_pieces(dictionary, frame_size, [(flight.list(), false)])
}

// Each piece is followed by a flush if its flag is set.
pub fn frames_of_pieces(
  dictionary: Dictionary,
  frame_size: Int,
  pieces: [(List<Shape>, Bool)],
) -> List<List<u8>> {
  var sender = Sender.new(dictionary, frame_size), outbox = Outbox.new()
  for (piece, is_flushed) in pieces {
    sender.push(piece, edit outbox)
    if is_flushed { sender.flush(edit outbox) }
  }

  sender.finish(edit outbox)
  frames_in(outbox)
}

pub fn frames_in(outbox: Outbox) -> List<List<u8>> {
  List.filled_by(outbox.size(), i => outbox.frame(i).list())
}
