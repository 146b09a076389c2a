import codec
import ./grid { Grid }
import ./samples

test "the bytes are as README.md lays them out" {
  expect codec.hex(encode(current_table.build(Grid(samples.round))))
    == [
      "53435431 0400 0400 e803 f401 b80b0000",
      "0000 0000  0000 0a00  0000 1400  0000 1480",
      "0000 0000  0000 0a00  0000 1400  0000 1480",
      "ffff 0000  fcff 0a00  f7ff 1180  f7ff 1180",
      "f2ff 0000  efff 0880  efff 0880  efff 0880",
    ].join("").replace(" ", "")
}

test "with braking, its count and its entries follow the drive's" {
  plain = encode(current_table.build(Grid(samples.round)))
  bytes = encode(current_table.build(Grid(samples.round_braking)))
  expect bytes[..4] == "SCT2".bytes and bytes[4..plain.size] == plain[4..]

  // The windings can burn 60 W, so above 500 rpm 204 W is the most that the shaft can give.
  expect codec.hex(bytes[plain.size..])
    == [
      "03000000",
      "0000 0080  0000 0080  0000 0080",
      "0000 0a00  f3ff 0c80  f3ff 0c80",
      "efff 0680  efff 0680  efff 0680",
      "efff 0480  efff 0480  efff 0480",
    ].join("").replace(" ", "")
}
