// Reads a PNG file back into pixels, since this copy of Stet has no library for pictures. It knows
// the 8-bit color files that a canvas makes, and panics at anything else.
import codec
import cursor/low_bits { Reader }

pub data Pixel { red: Int, green: Int, blue: Int, alpha: Int = 255 }

// `bytes` has the rows from the top, and each row begins with a byte that isn't part of a pixel.
pub type Bitmap { pub readonly width: Int, pub readonly height: Int, depth: Int, bytes: List<u8> }

pub fn Bitmap.at(self, x: Int, y: Int) -> Pixel {
  require 0 <= x < @width and 0 <= y < @height

  at = y * (@width * @depth + 1) + 1 + x * @depth
  alpha = if @depth == 4 { @bytes[at + 3] } else { 255 }
  Pixel { red: @bytes[at], green: @bytes[at + 1], blue: @bytes[at + 2], alpha }
}

pub fn read_png(file: [u8]) -> Bitmap {
  depth = match (file[24], file[25], file[28]) {
    (8, 2, 0) => 3
    (8, 6, 0) => 4
    else => panic("this isn't a plain PNG in 8-bit color")
  }

  var packed = List<u8>(), at = 8
  while at < file.size {
    size = number_at(file, at)
    if file[at + 4..at + 8] == "IDAT".bytes { packed.extend(file[at + 8..at + 8 + size]) }
    at += size + 12
  }

  (width, height) = (number_at(file, 16), number_at(file, 20))
  var bytes = inflate(packed[2..]) catch _ { panic("the picture is cut short") }
  if bytes.size != height * (width * depth + 1) { panic("the picture has the wrong size") }
  unfilter(edit bytes, width * depth + 1, depth)
  Bitmap { width, height, depth, bytes }
}

fn number_at(file: [u8], at: Int) -> Int { file.be32(at) else panic("the file is cut short") }

// Each byte was saved as its difference from a guess, and a row's first byte says which guess.
fn unfilter(edit bytes: List<u8>, stride: Int, depth: Int) {
  for start in 0..bytes.size by stride {
    kind = bytes[start]
    for at in start + 1..start + stride {
      has_left = at - depth > start
      left: Int = if has_left { bytes[at - depth] } else { 0 }
      above: Int = if start > 0 { bytes[at - stride] } else { 0 }
      corner: Int = if start > 0 and has_left { bytes[at - stride - depth] } else { 0 }
      guess = match kind {
        0 => 0
        1 => left
        2 => above
        3 => (left + above) / 2
        4 => paeth(left, above, corner)
        else => panic("a row has an unknown filter")
      }

      bytes[at] = u8.wrap(guess + bytes[at])
    }
  }
}

fn paeth(left: Int, above: Int, corner: Int) -> Int {
  aim = left + above - corner
  (to_left, to_above, to_corner) = ((aim - left).abs(), (aim - above).abs(), (aim - corner).abs())
  if to_left <= to_above and to_left <= to_corner { return left }
  if to_above <= to_corner { above } else { corner }
}

// The rest is DEFLATE, as RFC 1951 describes it.
fn inflate(packed: [u8]) -> List<u8> {
  var bits = low_bits.reader(packed), out = List<u8>()
  loop {
    is_last = bits.unsigned(1) == 1
    match bits.unsigned(2) {
      0 => {
        _ = bits.align()
        size = bits.unsigned(32) & 0xffff
        for _ in 0..size { out.push(u8(bits.unsigned(8))) }
      }
      1 => read_block(edit bits, edit out, code_of(fixed_lengths), code_of(List.filled(30, 5)))
      2 => {
        (symbols, distances) = read_codes(edit bits)
        read_block(edit bits, edit out, symbols, distances)
      }
      else => panic("a block is of an unknown kind")
    }

    if is_last { return out }
  }
}

const fixed_lengths: List<Int> =
  List.filled(144, 8) + List.filled(112, 9) + List.filled(24, 7) + List.filled(8, 8)

const order_of_lengths: List<Int> = [
  16, 17, 18, 0, 8, 7, 9, 6, 10, 5, 11, 4, 12, 3, 13, 2, 14, 1, 15,
]

// A Huffman code, as the symbols that take one bit, then those that take two, and so on.
type Code = List<List<Int>>

fn code_of(lengths: [Int]) -> Code {
  var code = List.filled(15, List<Int>())
  for symbol, length in lengths {
    if length > 0 { code[length - 1].push(symbol) }
  }

  code
}

fn read_symbol(edit bits: Reader, code: Code) -> Int {
  var rank = 0
  for symbols in code {
    rank = 2 * rank + bits.unsigned(1)
    if rank < symbols.size { return symbols[rank] }
    rank -= symbols.size
  }

  panic("these bits aren't in the code")
}

fn read_codes(edit bits: Reader) -> (Code, Code) {
  symbol_count = bits.unsigned(5) + 257
  distance_count = bits.unsigned(5) + 1
  var first_lengths = List.filled(19, 0), lengths = List<Int>()
  for symbol in order_of_lengths[..bits.unsigned(4) + 4] {
    first_lengths[symbol] = bits.unsigned(3)
  }

  code = code_of(first_lengths)
  while lengths.size < symbol_count + distance_count {
    (times, length) = match read_symbol(edit bits, code) {
      16 => (3 + bits.unsigned(2), lengths[lengths.size - 1])
      17 => (3 + bits.unsigned(3), 0)
      18 => (11 + bits.unsigned(7), 0)
      plain => (1, plain)
    }

    lengths.grow_by(times, length)
  }

  (code_of(lengths[..symbol_count]), code_of(lengths[symbol_count..]))
}

fn read_block(edit bits: Reader, edit out: List<u8>, symbols: Code, distances: Code) {
  loop {
    symbol = read_symbol(edit bits, symbols)
    if symbol == 256 { return }
    if symbol < 256 {
      out.push(u8(symbol))
      continue
    }

    length = if symbol == 285 { 258 } else { 3 + read_amount(edit bits, symbol - 257, 4) }
    distance_symbol = read_symbol(edit bits, distances)
    distance = 1 + read_amount(edit bits, distance_symbol, 2)
    for _ in 0..length { out.push(out[out.size - distance]) }
  }
}

// Larger symbols stand for wider ranges, which double after every `step` symbols.
fn read_amount(edit bits: Reader, symbol: Int, step: Int) -> Int {
  if symbol < step { return symbol }
  extra = symbol / step - 1
  ((step + symbol % step) << extra) + bits.unsigned(extra)
}

test "a sample that zlib packed, with a row for each filter, is read back" {
  sample =
    "iVBORw0KGgoAAAANSUhEUgAAAAcAAAAFCAIAAAAG+GGPAAAAcElEQVR42mNgYGBQZWSYwsTgy8wQwMIwl5XBhI2B"
      + "kdsIKCqbzyi7k1GWmVHWl1F2OqMsE1CU20iW28iK2yic26iE22git9E6ZrEUBgkpK1spz0dS4exSz3SkSi5KNbOA"
      + "1DLKcjNacTOGMzOWcIPQOgBwmBJBzzfkWAAAAABJRU5ErkJggg=="
  bitmap = read_png(codec.from_base64(sample) else panic("that isn't base64"))
  expect (bitmap.width, bitmap.height) == (7, 5)
  for y in 0..5 {
    for x in 0..7 {
      (red, green, blue) = ((37 * x * x + 11 * y) % 256, 50 * y + x, x * y * 29 % 256)
      expect bitmap.at(x, y) == Pixel { red, green, blue }
    }
  }
}
