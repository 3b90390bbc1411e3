import test_tabs { css, open_tab }
import ../rules/camera { nobody, preview }

with test_tabs

test "each card shows its own target, at every eighth column and row" {
  set_time_limit(120s)
  tab = open_tab("/")
  tab.click("Pause")
  for picture in Picture.all {
    card = css(".gallery a[href='#{picture.name}'] .target")
    scale = tab.bounding_box(card).width / 400.0
    photo = preview(solution(picture))
    for column in 4..400 by 8 {
      for row in 4..240 by 8 {
        pixel = tab.color_at(card, (F64(column) + 0.5) * scale, (F64(row) + 0.5) * scale)
        expect (pixel.a == 255) == (photo[column][row] != nobody)
      }
    }
  }
}
