fn text_of(word: Word) -> Text { word.text.le_bytes()[..Int(word.size)].utf8_lossy() }

test "every integer is written as the language writes it" {
  for n in -32_768..=32_767 {
    expect text_of(Words.integers([i16(n); lanes]).at(n & 15)) == "{n}"
  }
}

fn expect_fixed(x: F64) {
  for places in 1..=3 {
    expect text_of(Words.fixed([x; lanes], places).at(0)) == x.to_fixed(places)
  }
}

test "every whole part and every fraction is written as to_fixed writes it" {
  for n in 0..9_999 { expect_fixed(F64(n) + F64(n % 1_000) / 1e3) }
  for n in 0..9_999 { expect_fixed(F64(n) + 0.999) }
  expect_fixed(fixed_limit)
}

test "a tie rounds up, and a hair below one rounds down" (n: u32) {
  tie = (F64(n % 99_980) + 0.5) / each(10.0, 100.0, 1_000.0)
  for x in [tie.nextafter(0.0), tie, tie.nextafter(fixed_limit)] { expect_fixed(x) }
}

test "so do the smallest numbers" {
  expect_fixed(each(0.0, 1e-300, 0.0005, F64(0.0005).nextafter(0.0), 0.05, 0.125, 0.0625, 0.9995))
}
