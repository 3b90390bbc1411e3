// The album on the front page.
import icons { Icon }
import router
import storage
import widgets/dialog
import ./cards { PictureCard, PuzzleCard }
import ./darkroom { Darkroom }
import ./renaming { RenameDialog }
import ../rules/addresses { Address }
import ../rules/items { Item }
import ../rules/links { Challenge, ticket_for }
import ../rules/names { challenge_title, picture_title }
import ../rules/runners { Runner }
import ../state/album { KeptChallenge, OwnPicture }

const single_shape: List<Runner> = [Runner(:square, 40, :blue)]

pub view Album() {
  var pictures = album.pictures()
  var challenges = album.challenges()
  live other_tabs = storage.watch("", on.outside_change: read_again())

  fn read_again() {
    @pictures = album.pictures()
    @challenges = album.challenges()
  }

  fn start_picture() {
    id = album.add_picture("", single_shape) else return
    router.push(Address.own_picture(id).href())
  }

  <section class="pictures" aria-labelledby="pictures" tabindex="-1">
    <header class="row">
      <h2 id="pictures">"My pictures"</h2>
      <button class="end" on.click={start_picture()}><Icon name={icons.plus}/>"New picture"</button>
    </header>
    if @pictures.is_empty() {
      <p class="empty">
        "You have no pictures yet. Press New picture, or Make your own, to start one."
      </p>
    } else {
      <ul class="cards">
        for place, picture in @pictures {
          <PictureItem picture={picture} place={place} on.change={read_again()}/>
        }
      </ul>
    }
  </section>
  <section class="challenges" aria-labelledby="challenges" tabindex="-1">
    <h2 id="challenges">"Challenges"</h2>
    if @challenges.is_empty() {
      <p class="empty">
        "You have no challenges yet. Open a friend's link, and it will be kept here."
      </p>
    } else {
      <ul class="cards">
        for place, challenge in @challenges {
          <ChallengeItem challenge={challenge} place={place} on.change={read_again()}/>
        }
      </ul>
    }
  </section>
}

view PictureItem(picture: OwnPicture, place: Int, on.change) {
  var is_renaming = false
  live item = Item.picture(picture.id)
  live title: Text = picture_title(picture.name)

  <li>
    <a href={Address.own_picture(picture.id).href()}>
      <Darkroom title={@title} place={place}>
        <PictureCard title={@title} lineup={picture.lineup}/>
      </Darkroom>
    </a>
    <div class="actions">
      <button class="ghost small" aria-label="Rename {@title}" on.click={@is_renaming = true}>
        "Rename"
      </button>
      <button
        class="ghost small"
        aria-label="Duplicate {@title}"
        on.click={
          album.duplicate(picture.id)
          on.change()
        }
      >
        "Duplicate"
      </button>
      <DeleteButton item={@item} title={@title} loss="The picture" on.delete={on.change()}/>
    </div>
    if @is_renaming {
      <RenameDialog
        name={picture.name}
        on.rename={
          album.rename(@item, value)
          on.change()
        }
        on.close={@is_renaming = false}
      />
    }
  </li>
}

// Its link has no name, so that opening it never takes back a later one.
view ChallengeItem(challenge: KeptChallenge, place: Int, on.change) {
  live title: Text = challenge_title(challenge.name)

  <li>
    <a href={Address.challenge(ticket_for(Challenge { lineup: challenge.lineup })).href()}>
      <Darkroom title={@title} place={place}>
        <PuzzleCard title={@title} model={challenge.lineup} best={challenge.best}/>
      </Darkroom>
    </a>
    <div class="actions">
      <DeleteButton
        item={:challenge(challenge.code)}
        title={@title}
        loss="Your work on it and your record"
        on.delete={on.change()}
      />
    </div>
  </li>
}

view DeleteButton(item: Item, title: Str, loss: Str, on.delete) {
  action ask() {
    skip if running

    is_agreed = await dialog.confirm(
      "Delete “{title}”?",
      detail: "{loss} will be gone for good.",
      accept: "Delete",
      is_destructive: true,
    )

    if not is_agreed { return }
    album.delete(item)
    await on.delete()
  }

  <button class="ghost small" aria-label="Delete {title}" on.click={ask()}>"Delete"</button>
}
