// Just enough of PNG and DEFLATE (RFC 1951) for a test to read a saved photograph's pixels.
import test_tabs { TestColor }
import cursor/low_bits { Reader }

// Each pixel has a byte for its red, green, blue and opacity.
const channels = 4

pub type Bitmap { pub readonly width: Int, pub readonly height: Int, bytes: List<u8> }

pub fn Bitmap.at(self, x: Int, y: Int) -> TestColor {
  at = (y * @width + x) * channels
  TestColor { r: @bytes[at], g: @bytes[at + 1], b: @bytes[at + 2], a: @bytes[at + 3] }
}

pub fn read(file: [u8]) -> Bitmap {
  if file[1..4] != "PNG".bytes or file[24..29] != [8, 6, 0, 0, 0] {
    panic("this reads only a PNG with four 8-bit channels and no interlacing")
  }

  var packed = List<u8>(), at = 8
  while at < file.size {
    size = number_at(file, at)
    if file[at + 4..at + 8] == "IDAT".bytes { packed.extend(file[at + 8..at + 8 + size]) }
    at += size + 12
  }

  (width, height) = (number_at(file, 16), number_at(file, 20))
  Bitmap { width, height, bytes: unfilter(inflate(packed[2..]), width * channels) }
}

fn number_at(file: [u8], at: Int) -> Int { file.be32(at) else panic("the file is cut short") }

// Each line starts with a byte that says how the rest were predicted from their neighbors.
fn unfilter(lines: [u8], stride: Int) -> List<u8> {
  var bytes = List<u8>()
  for line in lines.chunks(stride + 1) {
    for x, difference in line[1..] {
      (has_left, has_above) = (x >= channels, bytes.size >= stride)
      left: Int = if has_left { bytes[bytes.size - channels] } else { 0 }
      above: Int = if has_above { bytes[bytes.size - stride] } else { 0 }
      corner: Int = if has_left and has_above { bytes[bytes.size - stride - channels] } else { 0 }
      predicted = match line[0] {
        0 => 0
        1 => left
        2 => above
        3 => (left + above) / 2
        else => paeth(left, above, corner)
      }

      bytes.push(u8.wrap(predicted + difference))
    }
  }

  bytes
}

fn paeth(left: Int, above: Int, corner: Int) -> Int {
  [left, above, corner].min_by(value => (left + above - corner - value).abs()) else left
}

// A Huffman code, from each word to its symbol. A word has a 1 in front, to mark its length.
type Code = Map<Int, Int>

fn code_with(lengths: [Int]) -> Code {
  var code = Map<Int, Int>(), word = 1
  for length in 1..=15 {
    word *= 2
    for symbol, its_length in lengths {
      if its_length != length { continue }
      code[word] = symbol
      word += 1
    }
  }

  code
}

fn next_symbol(edit bits: Reader, code: Code) -> Int {
  var word = 1
  loop {
    word = word * 2 + bits.unsigned(1)
    if code.get(word) is some(symbol) { return symbol }
  }
}

fn inflate(packed: [u8]) -> List<u8> {
  var bits = low_bits.reader(packed), out = List<u8>()
  loop {
    is_last = bits.unsigned(1) == 1
    match bits.unsigned(2) {
      0 => {
        _ = bits.align()
        size = bits.unsigned(32) & 0xffff
        for _ in 0..size { out.push(u8(bits.unsigned(8))) }
      }
      1 => inflate_block(edit bits, edit out, fixed_codes())
      else => {
        codes = read_codes(edit bits)
        inflate_block(edit bits, edit out, codes)
      }
    }

    if is_last { return out }
  }
}

// `items` has the plain bytes, the end of the block and the lengths of repeats.
data Codes { items: Code, distances: Code }

table fixed_length(symbol: Int) -> Int {
  144..=255 => 9
  256..=279 => 7
  else      => 8
}

fn fixed_codes() -> Codes {
  Codes { items: code_with(List.filled_by(288, fixed_length)), distances: code_with([5; 30]) }
}

fn read_codes(edit bits: Reader) -> Codes {
  (items, distances) = (bits.unsigned(5) + 257, bits.unsigned(5) + 1)
  order = [16, 17, 18, 0, 8, 7, 9, 6, 10, 5, 11, 4, 12, 3, 13, 2, 14, 1, 15]
  var first_lengths = [0; 19]
  for symbol in order[..bits.unsigned(4) + 4] { first_lengths[symbol] = bits.unsigned(3) }

  code = code_with(first_lengths)
  var lengths = List<Int>()
  while lengths.size < items + distances {
    match next_symbol(edit bits, code) {
      16 => lengths.grow_by(bits.unsigned(2) + 3, lengths[lengths.size - 1])
      17 => lengths.grow_by(bits.unsigned(3) + 3, 0)
      18 => lengths.grow_by(bits.unsigned(7) + 11, 0)
      length => lengths.push(length)
    }
  }

  Codes { items: code_with(lengths[..items]), distances: code_with(lengths[items..]) }
}

fn inflate_block(edit bits: Reader, edit out: List<u8>, codes: Codes) {
  loop {
    item = next_symbol(edit bits, codes.items)
    if item == 256 { return }
    if item < 256 {
      out.push(u8(item))
      continue
    }

    length = if item == 285 { 258 } else { 3 + amount(edit bits, item - 257, 4) }
    symbol = next_symbol(edit bits, codes.distances)
    distance = 1 + amount(edit bits, symbol, 2)
    for _ in 0..length { out.push(out[out.size - distance]) }
  }
}

// After the first two groups of symbols, each group takes one more extra bit than the last.
fn amount(edit bits: Reader, symbol: Int, group: Int) -> Int {
  if symbol < group { return symbol }
  extra = symbol / group - 1
  ((group + symbol % group) << extra) + bits.unsigned(extra)
}
