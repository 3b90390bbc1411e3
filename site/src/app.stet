// The address's fragment chooses the screen, so a static host will do. The page has to be at the
// top of its site, and not in a folder, since that's where it looks for its files.
import page
import router
import widgets/dialog
import widgets/toasts
import ./rules/addresses { Address, read_address }
import ./rules/items { gallery_work_key }
import ./rules/links { read_ticket }
import ./rules/pictures { solution }
import ./state/album
import ./state/records
import ./views/challenge { SentChallenge }
import ./views/home { Home }
import ./views/puzzle { Puzzle }
import ./views/studio { Studio }

// Nothing in the album is deleted without asking.
claim before album.delete(_) { dialog.confirm returned true }

live address = read_address(router.fragment())

// This is the address, except that the studio's stands for a picture. So the opening picture's
// screen, with its drag and its Undo, carries on when it joins the album and gets an address.
var place = place_for(@address)

fn place_for(address: Address) -> Address {
  if address != :studio { return address }
  :own_picture(album.pictures().first()?.id else page.uuid())
}

task follow_address {
  restart on @address

  if @address == :studio and album.pictures().first() is some(newest) {
    router.replace(Address.own_picture(newest.id).href())
  }

  @place = place_for(@address)
}

task scroll_to_top {
  restart on @place

  Window.scroll("html", 0, 0)
}

view Page() {
  <Screen key={@place} place={@place}/>
  <dialog.ConfirmDialog/>
  <toasts.ToastList/>
}

view Screen(place: Address) {
  match place {
    :gallery(picture) => {
      <Puzzle
        title={picture.title}
        tip={picture.tip}
        solution={solution(picture)}
        work_key={gallery_work_key(picture)}
        best={records.best_lineup(picture)}
        next={picture.next()}
        on.raced={records.enter(picture, value)}
      />
    }
    :challenge(ticket) => {
      if read_ticket(ticket) is some(sent) {
        // Once it's deleted the link has to leave the address, or a reload would add it again.
        <SentChallenge sent={sent} on.gone={router.replace(Address.deleted_challenge.href())}/>
      } else {
        <HomeInstead reason="That challenge's link is damaged. Ask for it to be sent again."/>
      }
    }
    :deleted_challenge => {
      <HomeInstead reason="That challenge is gone. It was deleted in another tab."/>
    }
    :own_picture(id) => <OwnPicture id={id}/>
    else => <Home/>
  }
}

view OwnPicture(id: Str) {
  live entry = album.entry(
    :picture(id),
    may_be_new: @address == :studio,
    on.join: router.replace(Address.own_picture(id).href()),
  )

  if @entry.is_gone {
    <HomeInstead reason="That picture is gone. It was deleted, or made in another browser."/>
  } else {
    <Studio entry={@entry}/>
  }
}

view HomeInstead(reason: Str) {
  task show_reason { Window.scroll("html", 0, 0) }

  <p class="alert warning" role="alert">{reason}</p>
  <Home/>
}
