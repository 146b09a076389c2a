import codec
import ./grid { Grid }
import ./samples

test "the bytes are as README.md lays them out" {
  expect codec.hex(encode(current_table.build(Grid(samples.round))))
    == [
      "53435431 0400 0400 e803 f401 b80b0000",
      "0000 0000  0000 0a00  0000 1400  0000 1480",
      "0000 0000  0000 0a00  0000 1400  0000 1480",
      "ffff 0000  fcff 0a00  f7ff 1180  f7ff 1180",
      "f2ff 0000  efff 0880  efff 0880  efff 0880",
    ].join("").replace(" ", "")
}
