// A lineup as a short code, for a link or the browser's storage.
// Codes that people have shared depend on the order of the shapes, the colors and the notches.
import ./runners { Color, Lane, Radius, Runner, Setting, Speed, Spin, Start, Tilt }
import ./shapes { Shape }
import ./twins { has_same_shapes }

pub const most_runners = 12

const digits = "0123456789abcdefghijklmnopqrstuvwxyzABCDEFGHIJKLMNOPQRSTUVWXYZ"
const digits_per_runner = 9
pub const longest_code = most_runners * digits_per_runner

pub spec fn is_alphanumeric(byte: u8) -> Bool { byte is '0'..='9' | 'a'..='z' | 'A'..='Z' }

spec fn spells(written: [u8], runner: Runner) -> Bool {
  written.size == digits_per_runner
    and every place in 0..digits_per_runner { written[place] == digits[numbers_of(runner)[place]] }
}

spec fn is_code_of(code: [u8], lineup: [Runner]) -> Bool {
  code.size == lineup.size * digits_per_runner
    and every position, runner in lineup { spells(part_of(code, position), runner) }
}

fn part_of(code: [u8], position: Int) -> [u8] {
  code[position * digits_per_runner..(position + 1) * digits_per_runner]
}

pub fn encode(lineup: [Runner]) -> Text {
  claim is_code_of(result.bytes, lineup)

  var code = ""
  for runner in lineup { code.add(encode_runner(runner)) }

  code
}

fn encode_runner(runner: Runner) -> Text {
  claim spells(result.bytes, runner)

  var written = ""
  for number in numbers_of(runner) { written.push(digits[number]) }
  written
}

// There are more starts than digits, so a start is written as its tens and its ones.
fn numbers_of(runner: Runner) -> [Int; digits_per_runner] {
  [
    Int(runner.shape), runner.radius, Int(runner.color), runner.lane,
    runner.start / 10, runner.start % 10,
    runner.speed - Setting.speed.least,
    runner.spin - Setting.spin.least,
    runner.tilt - Setting.tilt.least,
  ]
}

// This is none unless the whole code is one that the studio could have written.
pub fn decode(code: Str) -> List<Runner>? {
  claim every lineup: List<Runner> {
    (result == lineup) == (1 <= lineup.size <= most_runners and is_code_of(code.bytes, lineup))
  }

  claim never panics

  count = code.size / digits_per_runner
  if code.size % digits_per_runner != 0 or not 1 <= count <= most_runners { return none }
  var found = List<Runner>()
  for position in 0..count {
    invariant found.size == position
    invariant every at, runner in found { decode_runner(part_of(code.bytes, at)) == runner }

    found.push(try decode_runner(part_of(code.bytes, position)))
  }

  found
}

fn decode_runner(written: [u8]) -> Runner? {
  require written.size == digits_per_runner
  claim every runner: Runner { (result == runner) == spells(written, runner) }

  [shape, radius, color, lane, tens, ones, speed, spin, tilt] = written else return none
  if try value_of(ones) >= 10 { return none }
  Runner {
    shape: try Shape.all.get(try value_of(shape)),
    radius: try Radius.of(try value_of(radius)),
    color: try Color.all.get(try value_of(color)),
    lane: try Lane.of(try value_of(lane)),
    start: try Start.of(try value_of(tens) * 10 + try value_of(ones)),
    speed: try Speed.of(try value_of(speed) + Setting.speed.least),
    spin: try Spin.of(try value_of(spin) + Setting.spin.least),
    tilt: try Tilt.of(try value_of(tilt) + Setting.tilt.least),
  }
}

fn value_of(digit: u8) -> Int? {
  claim every value in 0..digits.size { (result == value) == (digits[value] == digit) }

  digits.bytes.find(digit)
}

// A saved attempt is no use if it's damaged, or was made with other shapes.
pub fn restore(code: Str, solution: [Runner]) -> List<Runner>? {
  claim if result is some(lineup) { has_same_shapes(lineup, solution) and decode(code) == lineup }
  claim if decode(code) is some(lineup) and has_same_shapes(lineup, solution) { result == lineup }

  saved = try decode(code)
  if has_same_shapes(saved, solution) { saved } else { none }
}

// A friend's link, or saved work, gives back the very lineup that it was made from.
pub proof fn reads_back(lineup: [Runner]) {
  require 1 <= lineup.size <= most_runners
  claim decode(encode(lineup)) == some(lineup)
}

// A code that can be read has only ASCII letters and digits, and so no dash.
pub proof fn has_only_digits(code: Str) {
  claim if decode(code) is not none {
    every at in 0..code.size { is_alphanumeric(code.bytes[at]) }
  }

  if decode(code) is some(lineup) {
    prove every at in 0..code.size { is_alphanumeric(code.bytes[at]) } by {
      prove spells(part_of(code.bytes, at / digits_per_runner), lineup[at / digits_per_runner])
    }
  }
}
