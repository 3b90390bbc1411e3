import test_tabs { open_tab }
import ../looking { overlap, set_like }
import ../rules/pictures { solution }
import ../rules/runners { Setting }
import ../rules/shapes { Shape }

with test_tabs

test "each of the gallery's targets can be made with the page's sliders" {
  set_time_limit(120s)
  picture = each(Picture.all)
  tab = open_tab("/#{picture.name}")
  set_like(tab, solution(picture))
  expect overlap(tab) == "100%"
}

test "a challenge can be made even if its disc and its ring were given a spin and a tilt" {
  set_time_limit(120s)
  sent =
    Shape.all.map(shape => Runner(shape, 30, :red, start: 10 + 12 * Int(shape), spin: 7, tilt: 5))
  tab = open_tab("/#challenge/{encode(sent)}")
  set_like(tab, sent)
  expect overlap(tab) == "100%"
  for position, runner in sent {
    tab.click("Shape {position + 1}: red {runner.shape.name}")
    disabled = Setting.all.filter(setting => tab.is_disabled(setting.label))
    expect disabled == if runner.shape is :disc | :ring { [:spin, :tilt] } else { [] }
  }
}
