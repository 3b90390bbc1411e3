import ./judge { medal_for, perfect }
import ./puzzles { deal, score_of }

test "no picture is dealt with a medal already won" {
  lineup = solution(each(Picture.all))
  expect medal_for(score_of(deal(lineup), lineup)) is none
}

test "every shape that's dealt shows in its target" {
  lineup = solution(each(Picture.all))
  for left_out in 0..lineup.size {
    rest = lineup[..left_out] + lineup[left_out + 1..]
    expect score_of(rest, lineup) < perfect
  }
}

expect Picture.saucer.next() == :toadstool and Picture.horse.next() is none
