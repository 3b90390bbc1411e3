// The front page, with a race to watch and the gallery of pictures to make.
import icons { Icon }
import ./album { Album }
import ./canvases { Film, Guide }
import ./demonstration { Demonstration }
import ../rules/camera { preview }
import ../rules/judge { medal_for, percent }
import ../rules/pictures { Picture, solution }
import ../rules/puzzles { score_of, silhouette_of }
import ../state/records

pub view Home() {
  live next = Picture.all.first_where(picture => not records.has_medal(picture)) else Picture.horse

  <title>"Photo Finish Portraits"</title>
  <main>
    <header class="masthead">
      <hgroup>
        <h1>"Photo Finish " <em>"Portraits"</em></h1>
        <p>
          "A finish-line camera records one thin slit over and over, and lays the slices side by "
          "side. Slow things come out long, fast things come out short, and spinning things bend. "
          "Can you get a jumble of plain shapes to come out as a horse?"
        </p>
      </hgroup>
      <div class="row">
        <a class="button" href="#studio"><Icon name={icons.shapes}/>"Make your own"</a>
        <a class="button primary" href="#{@next.name}">
          if @next == :saucer { "Start playing" } else { "Carry on: {@next.title}" }
          <Icon name={icons.arrow_right}/>
        </a>
      </div>
    </header>
    <Demonstration/>
    <h2>"The gallery"</h2>
    <ul class="gallery cards">
      for picture in Picture.all { <Card picture={picture}/> }
    </ul>
    <Album/>
  </main>
}

// A card shows the gray target until a medal is won, and then the player's own photograph.
view Card(picture: Picture) {
  live model = solution(picture)
  live best = records.best_lineup(picture)
  live score = @best.map(lineup => score_of(lineup, @model)) else 0

  <li>
    <a href="#{picture.name}">
      if @best is some(lineup) and medal_for(@score) is some(medal) {
        <div class="paper"><Film photo={preview(lineup)} lineup={lineup} label="Your best"/></div>
        <strong>{picture.title}</strong>
        <small class="won {medal.name}">"{medal.label}, {percent(@score)}"</small>
      } else {
        <div class="paper">
          <Guide silhouette={silhouette_of(@model)} look={:filled("#b3ab9c")} name="target"/>
        </div>
        <strong>{picture.title}</strong>
        <small>"{@model.size} shapes"</small>
      }
    </a>
  </li>
}
