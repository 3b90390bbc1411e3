// The screen with no target, on which any shapes can be raced and sent to a friend as a challenge.
import browser
import icons { Icon }
import widgets/dialog
import ./controls { ColorMenu, Controls }
import ./frame { Frame }
import ./range { Range }
import ./renaming { RenameDialog }
import ./workbench { Workbench }
import ../rules/addresses { Address }
import ../rules/codes { most_runners }
import ../rules/links { Challenge, ticket_for }
import ../rules/names { Name, picture_title }
import ../rules/runners { Color, Runner, largest_radius, smallest_radius }
import ../rules/shapes { Shape }
import ../state/album
import ../state/editor { editor }
import ../state/playback { playback }

pub view Studio(entry: album.entry) {
  var is_sharing = false
  var is_renaming = false
  live name: Name = entry.label?.name else ""
  live player = playback()
  live work = editor(
    entry.work_key,
    entry,
    album.lineup_in,
    on.touch: @player.preview_at(value.crossing_tick()),
  )

  // A code can't be read back unless this holds.
  tested claim 1 <= @work.lineup.size <= most_runners

  // A name is a change too, so it brings the opening picture into the album.
  fn rename(wanted: Name) {
    if wanted == @name { return }
    if entry.label is none { @work.save() }
    entry.set_name(wanted)
  }

  <Frame
    title={picture_title(@name)}
    tip="In the studio you can make anything you like, from up to {most_runners} shapes."
    work={@work}
    player={@player}
  >
    view beside_title() {
      <button class="ghost" aria-label="Rename" on.click={@is_renaming = true}>
        <Icon name={icons.pencil}/><span class="wide-only">"Rename"</span>
      </button>
      <button on.click={@is_sharing = true}><Icon name={icons.link}/>"Challenge a friend"</button>
    }
    <Workbench work={@work} player={@player} target={none}><h2>"A photo finish!"</h2></Workbench>
    <Controls work={@work}><Outfit work={@work}/></Controls>
    if @is_sharing {
      <ShareDialog
        sent={Challenge { lineup: @work.lineup, name: @name }}
        on.close={@is_sharing = false}
      />
    }
    if @is_renaming {
      <RenameDialog name={@name} on.rename={rename(value)} on.close={@is_renaming = false}/>
    }
  </Frame>
}

// The studio's tools. Unlike a puzzle's, they also choose the shapes and their sizes.
view Outfit(work: editor) {
  fn restyle(runner: Runner) {
    work.replace_runner(runner)
    work.settle()
  }

  fn add() {
    count = work.lineup.size
    added = Runner(work.runner.shape, 36, Color.all[count % Color.all.size])
    work.replace_lineup(work.lineup + [added], count)
  }

  fn remove() {
    rest = work.lineup[..work.selected] + work.lineup[work.selected + 1..]
    work.replace_lineup(rest, max(work.selected - 1, 0))
  }

  <select
    aria-label="Shape"
    value={work.runner.shape}
    on.change={restyle(Runner { ..work.runner, shape: value })}
  >
    for shape in Shape.all { <option value={shape.name}>{shape.name}</option> }
  </select>
  <ColorMenu work={work}/>
  <label class="size">
    "Size"
    <Range
      min={smallest_radius}
      max={largest_radius}
      notch={work.runner.radius}
      on.slide={work.replace_runner(Runner { ..work.runner, radius: value })}
      on.change={work.settle()}
    />
  </label>
  <button disabled={work.lineup.size == most_runners} on.click={add()}>
    <Icon name={icons.plus}/>"Add"
  </button>
  <button class="ghost" disabled={work.lineup.size == 1} on.click={remove()}>
    <Icon name={icons.trash}/>"Remove"
  </button>
}

view ShareDialog(sent: Challenge, on.close) {
  var notice = ""
  var page_address = "{window.location.origin}{window.location.pathname}"
  live link = "{@page_address}{Address.challenge(ticket_for(sent)).href()}"

  action copy_link() {
    skip if running

    @notice = if await Clipboard.write(@link) { "Copied." } else { "Please copy it by hand." }
  }

  <dialog.Dialog aria-label="The challenge" on.close={on.close()}>
    <div class="stack">
      <h2>"Challenge a friend"</h2>
      <p>
        "This link makes your photograph their target. They get your shapes, but have to find the settings."
      </p>
      <input aria-label="Link" readonly value={@link}/>
      <div class="row">
        <button class="primary" autofocus on.click={copy_link()}>"Copy the link"</button>
        <button on.click={on.close()}>"Close"</button>
        <span role="status">{@notice}</span>
      </div>
    </div>
  </dialog.Dialog>
}
