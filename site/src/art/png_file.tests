import codec

// The parts of a PNG of one black pixel, in hex. Their checksums are zlib's.
const header = "89504e470d0a1a0a0000000d49484452000000010000000108000000003a7e9b55"
const color_space = "000000017352474200aece1ce9"
const pixels = "0000000a49444154789c636000000002000148afa4710000000049454e44ae426082"
const screen_resolution = "000000097048597300000ec400000ec401952b0e1b"
const print_resolution = "000000097048597300002710000027100194695119"

test "a PNG gets one resolution, whether or not it had one, and the rest of it is unchanged" {
  had = each("", screen_resolution)
  png = codec.from_hex("{header}{had}{color_space}{pixels}") else panic("that isn't hex")
  expect codec.hex(with_resolution(png, 10_000))
    == "{header}{color_space}{print_resolution}{pixels}"
}
