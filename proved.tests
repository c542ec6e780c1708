import ./plain
import ./shapes { Frequencies }

test "the round trip holds" (frequencies: Frequencies, observations: List<Shape>) {
  dictionary = Dictionary.new(frequencies) catch _ { return }
  expect round_trip(dictionary, observations)
}

const skewed = Dictionary.new(plain.skewed) catch _ { panic("the frequencies aren't zero") }

test "pieces give what whole calls do" (
  observations: List<Shape>,
  bytes: List<u8>,
  cuts: List<u8>,
) {
  sizes: List<Size> = cuts.map(cut => Size(cut % 8))
  expect encode_in_pieces(skewed, observations, sizes) == tunstall.encode(skewed, observations)
  expect decode_in_pieces(skewed, bytes, sizes) == tunstall.decode(skewed, bytes)
}
