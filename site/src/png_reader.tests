// Reads a square PNG with 24-bit color, as another program would. It's written from the standard,
// and shares nothing with png.stet.
import crc
import ./inflate { inflate }

pub data Decoded { side: Int, rgba: List<u8> }

pub fn decode(file: [u8]) -> Decoded {
  chunks = chunks_of(file)
  header = chunks[0].contents
  side = number_at(header, 0)
  expect chunks[0].name == "IHDR" and chunks.last()?.name == "IEND"
  expect number_at(header, 4) == side and header[8..] == [8, 2, 0, 0, 0]

  lines = inflate(chunks.filter(chunk => chunk.name == "IDAT").flat_map(chunk => chunk.contents))
  expect lines.size == side * (1 + 3 * side)
  var rgba = List<u8>(), above = List.filled(3 * side, u8(0))
  for line in lines.chunks(1 + 3 * side) {
    above = unfiltered(line, above)
    for pixel in above.chunks(3) {
      rgba.extend(pixel)
      rgba.push(255)
    }
  }

  Decoded { side, rgba }
}

data Chunk { name: Text, contents: List<u8> }

fn chunks_of(file: [u8]) -> List<Chunk> {
  expect file[..8] == [137, 80, 78, 71, 13, 10, 26, 10]
  var chunks = List<Chunk>(), at = 8
  while at < file.size {
    end = at + 8 + number_at(file, at)
    expect file.be32(end) == crc.crc32(0, file[at + 4..end])
    chunks.push(Chunk { name: file[at + 4..at + 8].utf8_lossy(), contents: file[at + 8..end] })
    at = end + 4
  }

  chunks
}

fn number_at(bytes: [u8], at: Int) -> Int {
  Int(bytes.be32(at) else panic("the file is cut short"))
}

// A line's first byte says how the others were guessed from their neighbors.
fn unfiltered(line: [u8], above: [u8]) -> List<u8> {
  var row = List<u8>()
  for at, byte in line[1..] {
    up = Int(above[at])
    (left, corner) = if at < 3 { (0, 0) } else { (Int(row[at - 3]), Int(above[at - 3])) }
    guess = match line[0] {
      0 => 0
      1 => left
      2 => up
      3 => (left + up) / 2
      4 => [left, up, corner].sorted_by(it => (left + up - corner - it).abs())[0]
      else => panic("there's no such filter")
    }

    row.push(byte +% u8(guess))
  }

  row
}

const from_go: [u8] = embed "samples/from-go.png"

test "a picture that Go's image/png wrote is read" {
  pixels = List.filled_by(256, i => (u8(i % 16), u8(i / 16)))
  expect decode(from_go).rgba == pixels.flat_map(((x, y)) => [x * 16, y * y, x * y, 255])
}
