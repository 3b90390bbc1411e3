// The front page, with a race to watch and the gallery of pictures to make.
import icons { Icon }
import ./album { Album }
import ./cards { PuzzleCard }
import ./demonstration { Demonstration }
import ../rules/addresses { Address }
import ../rules/pictures { Picture, solution }
import ../state/records

pub view Home() {
  live next = Picture.all.first_where(picture => not records.has_medal(picture)) else Picture.horse

  <title>"Photo Finish Portraits"</title>
  <main>
    <header class="masthead">
      <hgroup>
        <h1>"Photo Finish " <em>"Portraits"</em></h1>
        <p>
          "A finish-line camera records one thin slit over and over, and lays the slices side by "
          "side. Slow things come out long, fast things come out short, and spinning things bend. "
          "Can you get a jumble of plain shapes to come out as a horse?"
        </p>
      </hgroup>
      <div class="row">
        <a class="button" href={Address.studio.href()}>
          <Icon name={icons.shapes}/>"Make your own"
        </a>
        <a class="button primary" href={Address.gallery(@next).href()}>
          if @next == :saucer { "Start playing" } else { "Carry on: {@next.title}" }
          <Icon name={icons.arrow_right}/>
        </a>
      </div>
    </header>
    <Demonstration/>
    <h2>"The gallery"</h2>
    <ul class="gallery cards">
      for picture in Picture.all {
        <li>
          <a href={Address.gallery(picture).href()}>
            <PuzzleCard
              title={picture.title}
              model={solution(picture)}
              best={records.best_lineup(picture)}
            />
          </a>
        </li>
      }
    </ul>
    <Album/>
  </main>
}
