// Just enough of PNG to look at a design: a byte for each pixel, a palette, and no compression.
import crc
import mehndi { Bitmap }

// `palette` has the red, green and blue of each pixel value in turn.
pub fn encode(picture: Bitmap, palette: [u8]) -> List<u8> {
  var header = List<u8>(), rows = List<u8>()
  header.put_be32(u32(picture.width))
  header.put_be32(u32(picture.height))
  header.extend([8, 3, 0, 0, 0])
  for y in 0..picture.height {
    rows.push(0)
    rows.extend(picture.row(y))
  }

  var file: List<u8> = [0x89, 'P', 'N', 'G', '\r', '\n', 0x1a, '\n']
  add_chunk(edit file, "IHDR", header)
  add_chunk(edit file, "PLTE", palette)
  add_chunk(edit file, "IDAT", stored_zlib(rows))
  add_chunk(edit file, "IEND", [])
  file
}

fn add_chunk(edit file: List<u8>, name: Str, body: [u8]) {
  file.put_be32(u32(body.size))
  file.extend(name)
  file.extend(body)
  file.put_be32(crc.crc32(crc.crc32(0, name), body))
}

fn stored_zlib(bytes: [u8]) -> List<u8> {
  var stream: List<u8> = [0x78, 0x01]
  for block in bytes.chunks(0xffff) {
    stream.push(0)
    stream.put_le16(u16(block.size))
    stream.put_le16(~u16(block.size))
    stream.extend(block)
  }

  // An empty last block, and then the Adler-32 checksum.
  stream.extend([1, 0, 0, 0xff, 0xff])
  var low = 1, high = 0
  for byte in bytes {
    low = (low + byte) % 65521
    high = (high + low) % 65521
  }

  stream.put_be32(u32(high * 65536 + low))
  stream
}
