import crc
import ./camera { preview }
import ./codes { encode }
import ./judge { perfect }
import ./scoring { score_of }

test "every shape that's dealt shows in its target" {
  lineup = solution(each(Picture.all))
  for left_out in 0..lineup.size {
    rest = lineup[..left_out] + lineup[left_out + 1..]
    expect score_of(rest, lineup) < perfect
  }
}

expect Picture.saucer.next() == :toadstool and Picture.horse.next() is none

// A record is saved under its picture's name, and a draft under its solution's code. So a change to
// either loses people's work.
table saved_code(name: Str) -> Str? {
  "saucer"    => "2U6o407cc0A8s400cc"
  "toadstool" => "3Y4v40acc2Y2n404cc5I5E402cc"
  "sailboat"  => "4Y2q467cc4O4r299cc2E1x401co4g7c484ca"
  "umbrella"  => "5S1u40aci3Y2g403gf5o1H3752d"
  "anchor"    => "5Y7w4046i5E7j407ci5u1g404cc1k48407cc"
  "teapot"    => "1E3q567cc5Q6t225ag0Y6s396cc2o3i393cc0a3c397cc5u3E394cc"
  "dinosaur"  => "3E6B34acc3E6B47acc0E5s414cc5Y5l245ag0e58164cc2o5s59293"
  "cat"       => "5G0C565980W0w408cc0u0h366cc2K0b3699o2i0I372cc"
  "elephant"  => "5s0q618gg3I7A37acc3I7A52acc0U7o456cc0C7j287cc5S7p1746d2I8i307cj"
  "rooster"   => "5s4D3966i5S6k505f75I5n556ha3m293071f4c4f265ce2Y3o397co2Y3j359b4"
  "flamingo"  => "5O3z42cci5U3y48bcg2I9q435ad2E9g34c255I0827cdb0e97315cc"
  "horse"     => "5M0j586fc5C0d356eg5C1t226f95M1y309d95s1w542bg5E1z507cg0w1o413cc2Y1l2898f2s1e235c94g1827acc"
  else        => none
}

test "each picture keeps the name and the code that work is saved under" {
  expect Picture.all.size == 12
  for picture in Picture.all { expect saved_code(picture.name) == encode(solution(picture)) }
}

// These were recorded from the first version. They notice a change to a point that's right on an
// edge, which the model in geometry.tests lets pass, but which would alter links already sent.
fn checksum(picture: Picture) -> Text {
  pixels = preview(solution(picture)).flat_map(slice => slice.map(seen => u8(seen + 1)))
  crc.crc32(0, pixels).hex(8)
}

test checksum {
  :saucer    => "b776c1c9"
  :toadstool => "9497bdab"
  :sailboat  => "d0b449a4"
  :umbrella  => "fa8fb697"
  :anchor    => "2db54d29"
  :teapot    => "d0fb5b17"
  :dinosaur  => "115808d9"
  :cat       => "e64099b2"
  :elephant  => "a50eaad6"
  :rooster   => "70fcaf10"
  :flamingo  => "3dc31e40"
  :horse     => "e794f94e"
}
