// The address's fragment chooses the screen, so the site works on any static host.
import router
import widgets/toasts
import ./rules/pictures { Picture, solution }
import ./state/records
import ./views/home { Home }
import ./views/puzzle { Puzzle }

task scroll_to_top {
  restart on router.fragment()

  Window.scroll("html", 0, 0)
}

view Page() {
  <div class="page dark">
    <Screen key={router.fragment()} fragment={router.fragment()}/>
    <toasts.ToastList/>
  </div>
}

view Screen(fragment: Str) {
  if Picture.from_name(fragment) is some(picture) {
    <Puzzle
      title={picture.title}
      tip={picture.tip}
      solution={solution(picture)}
      next={picture.next()}
      on.raced={records.enter(picture, value)}
    />
  } else {
    <Home/>
  }
}
