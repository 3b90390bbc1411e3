import test_tabs { css, open_tab }
import ../helpers/pixels { Sheet }
import ../helpers/playing { skip_through_race, solve_by_hints }
import ../rules/camera { nobody, preview }

with test_tabs

test "each card shows its own target, at every eighth column and row" {
  set_time_limit(120s)
  tab = open_tab("/")
  tab.click("Pause")
  for picture in Picture.all {
    card = Sheet(tab, ".gallery a[href='#{picture.name}'] .target")
    photo = preview(solution(picture))
    for column in 4..400 by 8 {
      for row in 4..240 by 8 {
        expect (card.at(column, row).a == 255) == (photo[column][row] != nobody)
      }
    }
  }
}

test "each verdict leads on to the next picture, until all twelve hang in gold" {
  set_time_limit(10m)
  tab = open_tab("/#saucer")
  titles = [
    "Toadstool", "Sailboat", "Umbrella", "Anchor", "Teapot", "Dinosaur", "Cat", "Elephant",
    "Rooster", "Flamingo", "Horse",
  ]

  for way_on in titles.map(title => "Next: {title}") + ["Back to the gallery"] {
    solve_by_hints(tab)
    skip_through_race(tab)
    expect tab.texts(css(".result a")) == [way_on]
    tab.click(way_on)
  }

  expect tab.texts(css(".won")) == List.filled(12, "Gold, 100%")
  expect tab.texts(css(".masthead .primary")) == ["Carry on: Horse"]
}
