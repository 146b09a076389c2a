// Writes numbers as text, one in each lane of a vector. Each loop works at a single width, so that
// it fills its vectors.

pub const lanes = 16

// Up to eight characters, with the first in the lowest byte.
pub data Word { text: u64, size: u32 }

pub fn Word.of(text: Str) -> Word {
  require text.size <= 8

  Word { text: text.bytes.load_le64_padded(), size: u32(text.size) }
}

// Writes all eight bytes, and returns where the characters end.
pub inline fn Word.store(self, edit out: [u8], at: Size) -> Size {
  out.store_le64(at, @text)
  at + @size
}

// A word for each lane.
pub type Words { texts: [u64; lanes], sizes: [u32; lanes] }

pub inline fn Words.at(self, lane: Int) -> Word { Word { text: @texts[lane], size: @sizes[lane] } }

// A number below 10,000 as four digits. It splits into two halves, and then both halves at once.
inline fn four_digits(n: u32) -> u32 {
  hundreds = (n *% 5_243) >> 19
  halves = hundreds | ((n -% hundreds *% 100) <<% 16)
  tens = ((halves *% 103) >> 10) & 0x000f_000f
  tens | ((halves -% tens *% 10) <<% 8) | 0x3030_3030
}

inline fn count_if(is_true: Bool) -> u32 {
  if is_true { 1 } else { 0 }
}

inline fn leading_zeros_of_four(n: u32) -> u32 {
  count_if(n < 1_000) +% count_if(n < 100) +% count_if(n < 10)
}

// Each word is its eight characters, up to `end`, without the first few.
inline fn Words.trimmed(
  first_halves: [u32; lanes],
  second_halves: [u32; lanes],
  dropped: [u32; lanes],
  end: u32,
) -> Words {
  var words = Words { texts: [0; lanes], sizes: [0; lanes] }
  for lane in 0..lanes { words.sizes[lane] = end -% dropped[lane] }
  for lane in 0..lanes {
    all = u64(first_halves[lane]) | (u64(second_halves[lane]) <<% 32)
    words.texts[lane] = all >> Int((u64(dropped[lane]) <<% 3) & 63)
  }

  words
}

// The same as "{n}", for numbers of up to 16 bits.
pub inline fn Words.integers(ns: [i16; lanes]) -> Words {
  var tops = [u32(0); lanes], rests = [u32(0); lanes], zeros = [u32(0); lanes]
  for lane in 0..lanes {
    size = u32.wrap(i32(ns[lane]).abs())
    top = (size *% 53_688) >> 29  // This divides by 10,000.
    tops[lane] = (top <<% 24) | 0x3030_3030
    rests[lane] = four_digits(size -% top *% 10_000)
    zeros[lane] =
      3 +% count_if(size < 10_000) +% leading_zeros_of_four(size) -% count_if(ns[lane] < 0)
  }

  // A negative number keeps one zero, which becomes its sign.
  var words = Words.trimmed(tops, rests, zeros, 8)
  for lane in 0..lanes {
    words.texts[lane] ^= if ns[lane] < 0 { '0' ^ '-' } else { 0 }
  }

  words
}

// `Words.fixed` takes the numbers from zero up to this.
pub const fixed_limit = 9_999.0

pub type Places = Int where 1 <= it <= 3

// The same as `x.to_fixed(places)`.
pub inline fn Words.fixed(xs: [F64; lanes], places: Places) -> Words {
  scale = if places == 1 { 10 } else if places == 2 { 100 } else { 1_000 }
  var units = [F32(0); lanes]  // These have under 24 bits.
  for lane in 0..lanes {
    // A sum that's just below a whole number may round up to it, but the second test is exact.
    rough = xs[lane].mul_add(F64(scale), 0.5).floor()
    units[lane] =
      F32(if xs[lane].mul_add(F64(scale), 0.5 - rough) < 0.0 { rough - 1.0 } else { rough })
  }

  var wholes = [u32(0); lanes], fractions = [u32(0); lanes], zeros = [u32(0); lanes]
  for lane in 0..lanes {
    whole = (units[lane] / F32(scale)).floor()
    thousandths = (units[lane] - whole * F32(scale)) * F32(1_000 / scale)
    wholes[lane] = four_digits(low_bits(whole))
    zeros[lane] = leading_zeros_of_four(low_bits(whole))

    // The first of the four digits is a zero, which becomes the point.
    fractions[lane] = four_digits(low_bits(thousandths)) ^ ('0' ^ '.')
  }

  Words.trimmed(wholes, fractions, zeros, u32(5 + places))
}

// A whole number below 2^16 is in the low bits of its sum with 2^23.
inline fn low_bits(whole: F32) -> u32 { (whole + 8_388_608.0).bits() & 0xffff }
