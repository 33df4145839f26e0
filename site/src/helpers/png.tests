// Reads a PNG of the kind that a browser writes, so that tests can look at a saved picture.
import test_tabs { TestColor }
import cursor/low_bits { Reader }

pub type Png { pub readonly width: Int, pub readonly height: Int, channels: Int, rows: List<u8> }

pub fn Png.new(file: [u8]) -> Png {
  expect file[1..4] == "PNG".bytes and file[24] == 8 and file[25] is 2 | 6
  var packed = List<u8>(), at = 8
  while file.be32(at) is some(size) {
    if file[at + 4..at + 8] == "IDAT".bytes { packed.extend(file[at + 8..at + 8 + size]) }
    at += size + 12
  }

  var png = Png {
    width: file.be32(16) else panic("no width"),
    height: file.be32(20) else panic("no height"),
    channels: if file[25] == 2 { 3 } else { 4 },
    rows: inflated(packed[2..]),
  }

  png.unfilter()
  png
}

// Each row begins with a byte that names its filter.
fn Png.stride(self) -> Int { @width * @channels + 1 }

pub fn Png.colour_at(self, x: Int, y: Int) -> TestColor {
  at = y * @stride() + 1 + x * @channels
  TestColor { r: @rows[at], g: @rows[at + 1], b: @rows[at + 2] }
}

fn Png.unfilter(edit self) {
  stride = @stride()
  for y in 0..@height {
    filter = @rows[y * stride]
    for x in 1..stride {
      at = y * stride + x
      left: Int = if x > @channels { @rows[at - @channels] } else { 0 }
      up: Int = if y > 0 { @rows[at - stride] } else { 0 }
      corner: Int = if x > @channels and y > 0 { @rows[at - stride - @channels] } else { 0 }
      guess = match filter {
        0 => 0
        1 => left
        2 => up
        3 => (left + up) / 2
        else => [left, up, corner].min_by(near => (left + up - corner - near).abs()) else 0
      }

      @rows[at] = u8.wrap(@rows[at] + guess)
    }
  }
}

// The rest is RFC 1951. A code has so many symbols of each length, in this order.
data Code { counts: List<Int>, symbols: List<Int> }

fn code_of(lengths: [Int]) -> Code {
  Code {
    counts: List.filled_by(16, length => lengths.count(other => other == length)),
    symbols: List
      .filled_by(lengths.size, i => i)
      .filter(i => lengths[i] > 0)
      .sorted_by(i => lengths[i]),
  }
}

fn Code.next(self, edit bits: Reader) -> Int {
  var rank = 0, passed = 0
  for count in @counts[1..] {
    rank = rank * 2 + bits.unsigned(1)
    if rank < count { return @symbols[passed + rank] }
    (rank, passed) = (rank - count, passed + count)
  }

  panic("no such code")
}

fn inflated(packed: [u8]) -> List<u8> {
  var bits = low_bits.reader(packed), out = List<u8>()
  loop {
    is_last = bits.unsigned(1) == 1
    kind = bits.unsigned(2)
    if kind == 0 {
      _ = bits.align()
      for _ in 0..bits.unsigned(32) % 65_536 { out.push(u8(bits.unsigned(8))) }
    } else {
      (literals, distances) = if kind == 1 { fixed_codes() } else { read_codes(edit bits) }
      read_block(edit bits, literals, distances, edit out)
    }

    if is_last { return out }
  }
}

fn fixed_codes() -> (Code, Code) {
  lengths = List.filled(144, 8) + List.filled(112, 9) + List.filled(24, 7) + List.filled(8, 8)
  (code_of(lengths), code_of(List.filled(30, 5)))
}

fn read_codes(edit bits: Reader) -> (Code, Code) {
  literals = bits.unsigned(5) + 257
  distances = bits.unsigned(5) + 1
  order = [16, 17, 18, 0, 8, 7, 9, 6, 10, 5, 11, 4, 12, 3, 13, 2, 14, 1, 15]
  var lengths = List.filled(19, 0)
  for i in 0..bits.unsigned(4) + 4 { lengths[order[i]] = bits.unsigned(3) }
  code = code_of(lengths)
  lengths.clear()
  while lengths.size < literals + distances {
    (times, length) = match code.next(edit bits) {
      16 => (bits.unsigned(2) + 3, lengths[lengths.size - 1])
      17 => (bits.unsigned(3) + 3, 0)
      18 => (bits.unsigned(7) + 11, 0)
      other => (1, other)
    }

    lengths.grow_by(times, length)
  }

  (code_of(lengths[..literals]), code_of(lengths[literals..]))
}

fn read_block(edit bits: Reader, literals: Code, distances: Code, edit out: List<u8>) {
  loop {
    symbol = literals.next(edit bits)
    if symbol == 256 { return }
    if symbol < 256 {
      out.push(u8(symbol))
      continue
    }

    length = if symbol == 285 { 258 } else { 3 + widened(edit bits, symbol - 257, 4) }
    distance_symbol = distances.next(edit bits)
    distance = 1 + widened(edit bits, distance_symbol, 2)
    for _ in 0..length { out.push(out[out.size - distance]) }
  }
}

// Symbols come in groups, and each group after the second takes one more bit than the last.
fn widened(edit bits: Reader, symbol: Int, group: Int) -> Int {
  if symbol < 2 * group { return symbol }
  extra = symbol / group - 1
  ((group + symbol % group) << extra) + bits.unsigned(extra)
}
