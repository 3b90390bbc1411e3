// A lineup as a short code, for a link or the browser's storage.
// Codes that people have shared depend on the order of the shapes, the colors and the notches.
import ./runners { Color, Lane, Radius, Runner, Setting, Speed, Spin, Start, Tilt }
import ./shapes { Shape }

pub const most_runners = 12

// A challenge's address has this after its "#", and then the code.
pub const challenge_prefix = "challenge/"

const digits = "0123456789abcdefghijklmnopqrstuvwxyzABCDEFGHIJKLMNOPQRSTUVWXYZ"
const digits_per_runner = 9

pub fn encode(lineup: [Runner]) -> Text {
  var code = ""
  for runner in lineup {
    for number in numbers_of(runner) { code.add(digits[number..number + 1]) }
  }

  code
}

// There are more starts than digits, so a start is written as its tens and its ones.
fn numbers_of(runner: Runner) -> List<Int> {
  [
    Int(runner.shape), runner.radius, Int(runner.color), runner.lane,
    runner.start / 10, runner.start % 10,
    runner.speed - Setting.speed.least,
    runner.spin - Setting.spin.least,
    runner.tilt - Setting.tilt.least,
  ]
}

// This is none unless the whole code is a lineup that the studio could have made.
pub fn decode(code: Str) -> List<Runner>? {
  claim if result is some(lineup) { 1 <= lineup.size <= most_runners }

  var found = List<Runner>()
  for written in code.bytes.chunks(digits_per_runner) { found.push(try decode_runner(written)) }
  if 1 <= found.size <= most_runners { found } else { none }
}

fn decode_runner(written: [u8]) -> Runner? {
  numbers = written.filter_map(digit => digits.bytes.find(digit))
  [shape, radius, color, lane, tens, ones, speed, spin, tilt] = numbers else return none
  Runner {
    shape: try Shape.all.get(shape),
    radius: try Radius.of(radius),
    color: try Color.all.get(color),
    lane: try Lane.of(lane),
    start: try Start.of(tens * 10 + ones),
    speed: try Speed.of(speed + Setting.speed.least),
    spin: try Spin.of(spin + Setting.spin.least),
    tilt: try Tilt.of(tilt + Setting.tilt.least),
  }
}
