// Laws that involve more than one call. They're in laws/, by subject. This file has no "pub module"
// line, so the package's users can't import it.

import ./blind_spots
import ./coverage { is_in_gap }
import ./cutting { Cutting, fits, frame_of }
import ./encoder
import ./flips { are_few, flipped }
import ./framing { index_limit, stream_in }
import ./judging { Extent, extent_of, is_sound, is_three_from_sound, reading_of, repair_of }
import ./packing { bit_at, pair_size, unpacked, words_in }
import ./readings { Reading, phrase_at, phrases_before, reports, unassigned_before }
import ./repair
import ./shapes
import ./steps { Trail }
import ./tunstall {
  Decoded, Decoder, Dictionary, Encoder, Frequencies, Gap, Outbox, Receiver, Reception, Sender,
  Shape, Verdict,
}

part laws/dictionaries, laws/streams, laws/frames, laws/repairs, laws/conflicts
part proofs/proved_streams, proofs/proved_frames
