// A browser's PNG doesn't say how large it is on paper, so that's written into it here.
import crc

// Each chunk of a PNG is its data's length, its type, its data and a checksum.
const chunk_overhead = 12
const signature_size = 8
const in_meters: u8 = 1

// The same PNG with this resolution, in place of any that it had.
pub fn with_resolution(png: [u8], pixels_per_meter: u32) -> List<u8> {
  var file = List<u8>(), at = signature_size
  file.extend(png[..at])

  // A resolution has to come before the pixels, which begin with the first IDAT.
  while png[at + 4..at + 8] != "IDAT" {
    end = at + chunk_overhead + (png.be32(at) else panic("a chunk has a length"))
    if png[at + 4..at + 8] != "pHYs" { file.extend(png[at..end]) }
    at = end
  }

  file.extend(resolution_chunk(pixels_per_meter))
  file.extend(png[at..])
  file
}

fn resolution_chunk(pixels_per_meter: u32) -> List<u8> {
  var chunk = List<u8>()
  chunk.put_be32(9)
  chunk.extend("pHYs")
  for _ in 0..2 { chunk.put_be32(pixels_per_meter) }
  chunk.push(in_meters)
  chunk.put_be32(crc.crc32(0, chunk[4..]))
  chunk
}
