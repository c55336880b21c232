// Just enough of PNG to save a square picture with a note inside it, and to find the note again.
import crc

const signature: [u8] = [0x89, 'P', 'N', 'G', 0x0d, 0x0a, 0x1a, 0x0a]

// A note is an iTXt chunk. After its keyword, the zeros say that it's plain UTF-8 in no language.
const note_heading: List<u8> = concat(["Texture recipe", [0, 0, 0, 0, 0]])

// What has to be compressed. Each byte is given as its difference from the pixel to its left.
pub fn scanlines(side: Size, rgba: [u8]) -> List<u8> {
  var lines = List<u8>()
  for row in 0..side {
    lines.push(1)
    for column in 0..side {
      pixel = 4 * (row * side + column)
      for at in pixel..pixel + 3 {
        lines.push(if column == 0 { rgba[at] } else { rgba[at] -% rgba[at - 4] })
      }
    }
  }

  lines
}

pub fn assemble(side: Size, compressed: [u8], note: Str) -> List<u8> {
  var header = List<u8>()
  header.put_be32(u32(side))
  header.put_be32(u32(side))
  header.extend([8, 2, 0, 0, 0])  // These mean eight bits each of red, green and blue.
  concat([
    signature,
    chunk("IHDR", header),
    chunk("iTXt", concat([note_heading, note])),
    chunk("IDAT", compressed),
    chunk("IEND", []),
  ])
}

fn chunk(name: Str, contents: [u8]) -> List<u8> {
  var bytes = List<u8>()
  bytes.put_be32(u32(contents.size))
  bytes.extend(name)
  bytes.extend(contents)
  bytes.put_be32(crc.crc32(0, bytes[4..]))
  bytes
}

pub fn is_png(file: [u8]) -> Bool { file.starts_with(signature) }

pub fn note_in(file: [u8]) -> [u8]? {
  claim never panics

  var rest = try file.strip_prefix(signature)
  while rest.be32(0) is some(length) {
    size = Int(length)
    if size > rest.size - 12 { return none }
    if rest[4..8] == "iTXt" and rest[8..8 + size].strip_prefix(note_heading) is some(note) {
      return note
    }

    rest = rest[12 + size..]
  }

  none
}
