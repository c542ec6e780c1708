// The plain way to cut a flight into frames, which tries each observation for size. The sender's
// claims say that it does the same as this.

import ./dictionary { Dictionary }
import ./encoder { words_for }
import ./framing { sealed, seed_of }
import ./packing { packed }
import ./shapes { Shape }

// The frames so far, and the observations from index `first` on, which are in none of them.
pub spec data Cutting { frames: List<List<u8>>, first: Int, waiting: List<Shape> }

pub spec fn frame_of(
  dictionary: Dictionary,
  is_last: Bool,
  first: Int,
  observations: [Shape],
) -> [u8] {
  sealed(seed_of(dictionary), is_last, first, packed(words_for(dictionary, observations)))
}

pub spec fn fits(dictionary: Dictionary, size: Int, observations: [Shape]) -> Bool {
  10 + packed(words_for(dictionary, observations)).size <= size
}

pub spec fn Cutting.cut(self, dictionary: Dictionary, is_last: Bool) -> Cutting {
  Cutting {
    frames: @frames + [frame_of(dictionary, is_last, @first, @waiting)],
    first: @first + @waiting.size,
    waiting: [],
  }
}

pub spec fn Cutting.flushed(self, dictionary: Dictionary) -> Cutting {
  if @waiting.size == 0 { self } else { @cut(dictionary, false) }
}

// An observation that doesn't fit begins the next frame.
pub spec fn Cutting.then(self, dictionary: Dictionary, size: Int, shape: Shape) -> Cutting {
  ready = if fits(dictionary, size, @waiting + [shape]) { self } else { @cut(dictionary, false) }
  Cutting { ..ready, waiting: ready.waiting + [shape] }
}

pub spec fn Cutting.along(self, dictionary: Dictionary, size: Int, seen: [Shape]) -> Cutting {
  last = seen.last() else return self
  @along(dictionary, size, seen[..seen.size - 1]).then(dictionary, size, last)
}
