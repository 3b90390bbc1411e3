import ./judge { compare, medal_for, perfect }
import ./puzzles { deal, silhouette_of }

test "no picture is dealt with a medal already won" {
  lineup = solution(each(Picture.all))
  expect medal_for(compare(silhouette_of(deal(lineup)), silhouette_of(lineup)).score()) is none
}

test "every shape that's dealt shows in its target" {
  lineup = solution(each(Picture.all))
  target = silhouette_of(lineup)
  for left_out in 0..lineup.size {
    rest = lineup[..left_out] + lineup[left_out + 1..]
    expect compare(silhouette_of(rest), target).score() < perfect
  }
}

expect Picture.saucer.next() == :toadstool and Picture.horse.next() is none
