// Writes pictures as BMP files, which almost anything can show.

const header_size = 54

// Each color has red in its lowest byte, and they run row by row from the top.
pub fn encode(width: Int, height: Int, colors: [u32]) -> List<u8> {
  require colors.size == width * height

  var file = copy "BM".bytes
  for word in [header_size + 4 * colors.size, 0, header_size, 40, width, height] {
    file.put_le32(u32(word))
  }

  file.put_le16(1)   // One plane
  file.put_le16(32)  // Bits in a pixel
  file.grow_to(header_size, 0)
  for y in reverse 0..height {
    for color in colors.chunk(y, width) { file.put_be32((color <<% 8) | 0xff) }
  }

  file
}

expect encode(1, 2, [0x03_0201, 0x06_0504])[header_size..] == [6, 5, 4, 255, 3, 2, 1, 255]
expect encode(1, 2, [0, 0]).le32(2) == 62
