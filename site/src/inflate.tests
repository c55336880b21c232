// Undoes zlib's compression (RFCs 1950 and 1951), which this copy of Stet has no library for.

pub fn inflate(stream: [u8]) -> List<u8> {
  expect stream[0] % 16 == 8 and (Int(stream[0]) * 256 + stream[1]) % 31 == 0
  var bits = Bits { bytes: stream, at: 16 }, out = List<u8>(), is_last = false
  while not is_last {
    is_last = bits.number(1) == 1
    match bits.number(2) {
      0 => bits.copy_stored(edit out)
      1 => bits.expand(Code(List.filled_by(288, fixed_length)), Code([5; 30]), edit out)
      2 => {
        (literals, distances) = bits.codes()
        bits.expand(literals, distances, edit out)
      }
      else => panic("there's no such kind of block")
    }
  }

  end = bits.at.ceil_div(8)
  expect stream.be32(end) == adler32(out) and stream.size == end + 4
  out
}

fn adler32(bytes: [u8]) -> u32 {
  var low = 1, high = 0
  for byte in bytes {
    low = (low + byte) % 65521
    high = (high + low) % 65521
  }

  u32(high * 65536 + low)
}

table fixed_length(symbol: Size) -> Int {
  144..=255 => 9
  256..=279 => 7
  else      => 8
}

// A Huffman code, as the symbols that have each length.
type Code { symbols: List<List<Int>> }

fn Code.new(lengths: [Int]) -> Code {
  var symbols = List.filled(16, List<Int>())
  for symbol, length in lengths { symbols[length].push(symbol) }
  Code { symbols }
}

type Bits { bytes: [u8], at: Int }

fn Bits.number(edit self, count: Int) -> Int {
  var value = 0
  for place in 0..count {
    value += ((Int(@bytes[@at / 8]) >> (@at % 8)) & 1) << place
    @at += 1
  }

  value
}

fn Bits.symbol(edit self, code: Code) -> Int {
  var index = 0
  for symbols in code.symbols[1..] {
    index = 2 * index + @number(1)
    if index < symbols.size { return symbols[index] }
    index -= symbols.size
  }

  panic("there's no such symbol")
}

fn Bits.copy_stored(edit self, edit out: List<u8>) {
  @at = @at.round_up(8)
  size = @number(16)
  complement = @number(16)
  expect size + complement == 0xffff
  for _ in 0..size { out.push(u8(@number(8))) }
}

// Reads a block's own codes, for its literals and its distances.
fn Bits.codes(edit self) -> (Code, Code) {
  literals = @number(5) + 257
  distances = @number(5) + 1
  given = @number(4) + 4
  order = [16, 17, 18, 0, 8, 7, 9, 6, 10, 5, 11, 4, 12, 3, 13, 2, 14, 1, 15]
  var lengths_of_lengths = [0; 19]
  for symbol in order[..given] { lengths_of_lengths[symbol] = @number(3) }

  code = Code(lengths_of_lengths)
  var lengths = List<Int>()
  while lengths.size < literals + distances {
    (count, length) = match @symbol(code) {
      16 => (@number(2) + 3, lengths[lengths.size - 1])
      17 => (@number(3) + 3, 0)
      18 => (@number(7) + 11, 0)
      plain => (1, plain)
    }

    lengths.grow_by(count, length)
  }

  (Code(lengths[..literals]), Code(lengths[literals..]))
}

fn Bits.expand(edit self, literals: Code, distances: Code, edit out: List<u8>) {
  loop {
    symbol = @symbol(literals)
    if symbol == 256 { return }
    if symbol < 256 {
      out.push(u8(symbol))
      continue
    }

    length = if symbol == 285 { 258 } else { 3 + @amount(symbol - 257, 4) }
    far = @symbol(distances)
    distance = 1 + @amount(far, 2)
    for _ in 0..length { out.push(out[out.size - distance]) }
  }
}

// After the first two groups of symbols, each group takes one more extra bit.
fn Bits.amount(edit self, symbol: Int, group: Int) -> Int {
  if symbol < group { return symbol }
  extra = symbol / group - 1
  ((group + symbol % group) << extra) + @number(extra)
}

// Python's zlib wrote these, with a stored block and with the fixed code.
expect inflate([120, 1, 1, 2, 0, 253, 255, 97, 98, 1, 38, 0, 196]) == "ab"
expect inflate([120, 156, 75, 76, 74, 132, 66, 0, 20, 250, 3, 208]) == "ababababab"
