// The worked examples that several test files share.

import codec
import ./tunstall { Dictionary, Frequencies, Shape }

pub const usual_frequencies = Frequencies { plate: 90, column: 7, needle: 3 }
pub const usual = Dictionary.new(usual_frequencies) catch _ { panic("the frequencies aren't zero") }

// One flight's observations, and its three frames at size 16. They begin at 0, 5 and 11.
pub const seen_a = classes([3, 4, 5, 0, 0])
pub const seen_b = classes([6, 4, 5, 0, 0, 0])
pub const seen_c = classes([3, 0])
pub const frame_a = hex("00 00 00 00 00 00 00 00 01 00 20 02 0B 34 CD 83")
pub const frame_b = hex("00 00 00 00 00 05 00 30 01 00 20 03 8F 2A 6A 34")
pub const frame_c = hex("01 00 00 00 00 0B 00 00 01 F9 E4 9D 47")

// It has 3, 3, 3 at index 3, so it overlaps both frame_a and frame_b.
pub const frame_d = hex("00 00 00 00 00 03 00 00 00 00 00 00 F9 EA F5 F5")

pub fn hex(text: Str) -> List<u8> { codec.from_hex(text.replace(" ", "")) else panic("not hex") }

pub fn classes(numbers: [Int]) -> List<Shape> { numbers.map(number => Shape.all[number]) }
