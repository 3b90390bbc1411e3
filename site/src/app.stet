// The address's fragment chooses the screen, so the site works on any static host.
import page
import router
import widgets/dialog
import widgets/toasts
import ./rules/items { picture_prefix }
import ./rules/links { challenge_prefix, read_ticket }
import ./rules/names { challenge_title }
import ./rules/pictures { Picture, solution }
import ./state/album
import ./state/records
import ./views/home { Home }
import ./views/puzzle { Puzzle }
import ./views/studio { Studio }

// Nothing in the album is deleted without asking.
claim before album.delete(_) { dialog.confirm returned true }

// This is the fragment, except that "studio" stands for a picture. So the opening picture's screen,
// with its drag and its Undo, carries on when it joins the album and gets an address.
var place = place_for(router.fragment())

fn place_for(fragment: Str) -> Text {
  if fragment != "studio" { return fragment }
  "{picture_prefix}{album.pictures().first()?.id else page.uuid()}"
}

task follow_address {
  restart on router.fragment()

  if router.fragment() == "studio" and album.pictures().first() is some(newest) {
    router.replace("#picture/{newest.id}")
  }

  @place = place_for(router.fragment())
}

task scroll_to_top {
  restart on @place

  Window.scroll("html", 0, 0)
}

view Page() {
  <Screen key={@place} fragment={@place}/>
  <dialog.ConfirmDialog/>
  <toasts.ToastList/>
}

view Screen(fragment: Str) {
  if Picture.from_name(fragment) is some(picture) {
    <Puzzle
      title={picture.title}
      tip={picture.tip}
      solution={solution(picture)}
      best={records.best_lineup(picture)}
      next={picture.next()}
      on.raced={records.enter(picture, value)}
    />
  } else if fragment.strip_prefix(challenge_prefix) is some(ticket) {
    <Challenge ticket={ticket}/>
  } else if fragment.strip_prefix(picture_prefix) is some(id) {
    <OwnPicture id={id}/>
  } else {
    <Home/>
  }
}

view Challenge(ticket: Str) {
  if read_ticket(ticket) is some(sent) {
    <Puzzle
      title={challenge_title(sent.name)}
      tip="Someone made this picture from these very shapes. Can you?"
      solution={sent.lineup}
      best={none}
      next={none}
    />
  } else {
    <HomeInstead reason="That challenge's link is damaged. Ask for it to be sent again."/>
  }
}

view OwnPicture(id: Str) {
  live entry = album.entry(
    :picture(id),
    may_be_new: router.fragment() == "studio",
    on.join: router.replace("#picture/{id}"),
  )

  if @entry.is_gone {
    <HomeInstead reason="That picture is gone. It was deleted, or made in another browser."/>
  } else {
    <Studio entry={@entry}/>
  }
}

view HomeInstead(reason: Str) {
  task show_reason { Window.scroll("html", 0, 0) }

  <p class="alert warning" role="alert">{reason}</p>
  <Home/>
}
