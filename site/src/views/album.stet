// The album on the front page.
import icons { Icon }
import router
import storage
import ./canvases { Film }
import ../rules/camera { preview }
import ../rules/names { picture_title }
import ../rules/runners { Runner }
import ../state/album { OwnPicture }

const single_shape: List<Runner> = [Runner(:square, 40, :blue)]

pub view Album() {
  var pictures = album.pictures()
  live other_tabs = storage.watch("", on.outside_change: read_again())

  fn read_again() { @pictures = album.pictures() }

  fn start_picture() {
    id = album.add_picture("", single_shape) else return
    router.push("#picture/{id}")
  }

  <section class="pictures" aria-labelledby="pictures">
    <header class="row">
      <h2 id="pictures">"My pictures"</h2>
      <button class="end" on.click={start_picture()}><Icon name={icons.plus}/>"New picture"</button>
    </header>
    if @pictures.is_empty() {
      <p class="empty">
        "You have no pictures yet. Press New picture, or Make your own, to start one."
      </p>
    } else {
      <ul class="cards">
        for picture in @pictures { <PictureCard picture={picture}/> }
      </ul>
    }
  </section>
}

view PictureCard(picture: OwnPicture) {
  <li>
    <a href="#picture/{picture.id}">
      <div class="paper">
        <Film photo={preview(picture.lineup)} lineup={picture.lineup} label="Your photograph"/>
      </div>
      <strong class="name" dir="auto">{picture_title(picture.name)}</strong>
    </a>
  </li>
}
