// The address's fragment chooses the screen, so the site works on any static host.
import router
import widgets/toasts
import ./rules/links { challenge_prefix, read_ticket }
import ./rules/names { challenge_title }
import ./rules/pictures { Picture, solution }
import ./state/records
import ./views/home { Home }
import ./views/puzzle { Puzzle }
import ./views/studio { Studio }

task scroll_to_top {
  restart on router.fragment()

  Window.scroll("html", 0, 0)
}

view Page() {
  <Screen key={router.fragment()} fragment={router.fragment()}/>
  <toasts.ToastList/>
}

view Screen(fragment: Str) {
  if Picture.from_name(fragment) is some(picture) {
    <Puzzle
      title={picture.title}
      tip={picture.tip}
      solution={solution(picture)}
      best={records.best_lineup(picture)}
      next={picture.next()}
      on.raced={records.enter(picture, value)}
    />
  } else if fragment.strip_prefix(challenge_prefix) is some(ticket) {
    <Challenge ticket={ticket}/>
  } else if fragment == "studio" {
    <Studio/>
  } else {
    <Home/>
  }
}

view Challenge(ticket: Str) {
  if read_ticket(ticket) is some(sent) {
    <Puzzle
      title={challenge_title(sent.name)}
      tip="Someone made this picture from these very shapes. Can you?"
      solution={sent.lineup}
      best={none}
      next={none}
    />
  } else {
    <p class="alert warning" role="alert">
      "That challenge's link is damaged. Ask for it to be sent again."
    </p>
    <Home/>
  }
}
