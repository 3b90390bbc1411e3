// The front page, with a race to watch and the gallery of pictures to make.
import icons { Icon }
import ./canvases { Guide }
import ./demonstration { Demonstration }
import ../rules/pictures { Picture, solution }
import ../rules/puzzles { silhouette_of }

pub view Home() {
  <title>"Photo Finish Portraits"</title>
  <main>
    <header class="masthead">
      <hgroup>
        <h1>"Photo Finish " <em>"Portraits"</em></h1>
        <p>
          "A finish-line camera records one thin slit over and over, and lays the slices side by "
          "side. Slow things come out long, fast things come out short, and spinning things bend. "
          "Can you get a jumble of plain shapes to come out as a horse?"
        </p>
      </hgroup>
      <a class="button primary" href="#saucer">"Start playing" <Icon name={icons.arrow_right}/></a>
    </header>
    <Demonstration/>
    <h2>"The gallery"</h2>
    <ul class="gallery">
      for picture in Picture.all { <Card picture={picture}/> }
    </ul>
  </main>
}

view Card(picture: Picture) {
  live lineup = solution(picture)

  <li>
    <a href="#{picture.name}" aria-label={picture.title}>
      <div class="paper">
        <Guide silhouette={silhouette_of(@lineup)} look={:filled("#b3ab9c")} name="target"/>
      </div>
      <strong>{picture.title}</strong>
      <small>"{@lineup.size} shapes"</small>
    </a>
  </li>
}
