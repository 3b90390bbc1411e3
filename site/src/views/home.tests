import test_tabs { open_tab }
import ../helpers/pixels { Sheet }
import ../rules/camera { nobody, preview }

with test_tabs

test "each card shows its own target, at every eighth column and row" {
  set_time_limit(120s)
  tab = open_tab("/")
  tab.click("Pause")
  for picture in Picture.all {
    card = Sheet(tab, ".gallery a[href='#{picture.name}'] .target")
    photo = preview(solution(picture))
    for column in 4..400 by 8 {
      for row in 4..240 by 8 {
        expect (card.at(column, row).a == 255) == (photo[column][row] != nobody)
      }
    }
  }
}
