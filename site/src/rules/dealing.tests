import ./camera { columns, nobody, preview, rows }
import ./judge { medal_for }
import ./pictures { solution }
import ./scoring { score_of }

test "no picture is dealt with a medal already won" {
  lineup = solution(each(Picture.all))
  expect medal_for(score_of(deal(lineup), lineup)) is none
}

test "the horse's shapes are dealt with bare paper between them" {
  photo = preview(deal(solution(:horse)))
  for column in 3..columns - 3 {
    for row in 3..rows - 3 {
      seen = photo[column][row]
      if seen == nobody { continue }
      for slice in photo[column - 3..column + 4] {
        expect slice[row - 3..row + 4].all(near => near == seen or near == nobody)
      }
    }
  }
}
