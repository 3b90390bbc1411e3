// The frame of a screen on which a lineup is worked on, with its heading and its shortcuts.
import icons { Icon }
import widgets/dialog
import widgets/shortcuts { Command }
import ../rules/addresses { Address }
import ../rules/judge { Medal, percent }
import ../rules/runners { run_up }
import ../state/editor { editor }
import ../state/playback { playback }

type Shortcut = race | next_shape | previous_shape | undo | redo | help

const commands: List<Command<Shortcut>> = [
  Command { id: Shortcut.race, label: "Run or pause the race", keys: "r" },
  Command { id: Shortcut.next_shape, label: "Next shape", keys: "n" },
  Command { id: Shortcut.previous_shape, label: "Previous shape", keys: "p" },
  Command { id: Shortcut.undo, label: "Undo", keys: "mod+z" },
  Command { id: Shortcut.redo, label: "Redo", keys: "mod+shift+z" },
  Command { id: Shortcut.help, label: "Help", keys: "?" },
]

// `beside_title` is the screen's own part of the top bar.
pub view Frame(
  title: Str,
  tip: Str,
  work: editor,
  player: playback,
  beside_title: view(),
  children: view(),
) {
  var listener = shortcuts.Listener()
  var shows_help = false

  // A menu counts as a text field, and would take a shortcut's letter as a choice. The real text
  // fields are all in dialogs, whose keys don't come here.
  fn press(key: KeyEvent) {
    // Help shows capitals, so Shift mustn't turn one into a choice either.
    if commands.any(command => shortcuts.keys_of(key) == "shift+{command.keys}") {
      key.prevent_default()
    }

    run(@listener.press(KeyEvent { ..key, in_text_field: false }, commands) else return)
  }

  fn run(shortcut: Shortcut) {
    work.settle()
    match shortcut {
      :race => player.toggle(work.lineup)
      :next_shape => work.select((work.selected + 1) % work.lineup.size)
      :previous_shape => work.select((work.selected - 1).floor_mod(work.lineup.size))
      :undo => work.step_back()
      :redo => work.step_forward()
      :help => @shows_help = true
    }
  }

  <title>"{title} · Photo Finish Portraits"</title>
  <main on.keydown={press(event)}>
    <header class="top-bar">
      <a class="button ghost" href={Address.front_page.href()}>
        <Icon name={icons.arrow_left}/>"Gallery"
      </a>
      <hgroup><h1 class="name" dir="auto">{title}</h1><p>{tip}</p></hgroup>
      <button class="ghost icon" aria-label="Help" on.click={run(:help)}>
        <Icon name={icons.info}/>
      </button>
      beside_title()
      <RaceButton player={player} on.press={run(:race)}/>
    </header>
    children()
    if @shows_help { <Help on.close={@shows_help = false}/> }
  </main>
}

view Help(on.close) {
  live medals = Medal.all.map(medal => "{medal.name} at {percent(medal.least)}").join(", ")

  <dialog.Dialog aria-label="How it works" on.close={on.close()}>
    <div class="stack">
      <h2>"How it works"</h2>
      <p>
        "Each column of the photograph is what covered the red slit at one tick. Slide the marker "
        "under it to see the track at that tick."
      </p>
      <p>
        "Drag a shape to set its lane and start, and then nudge it with the arrow keys. Fast shapes "
        "start further back, so they all cross {run_up} ticks after they start."
      </p>
      <p>
        "Only overlap is judged, so cover the gray and don't spill outside it. Finish a race to "
        "win a medal: {@medals}."
      </p>
      <shortcuts.Sheet commands={commands}/>
      <button on.click={on.close()}>"Close"</button>
    </div>
  </dialog.Dialog>
}

view RaceButton(player: playback, on.press) {
  <button class="primary race-button" on.click={on.press()}>
    <Icon name={if player.is_running { icons.pause } else { icons.play }}/>
    if player.is_running {
      "Pause"
    } else if player.is_finished {
      "Race again"
    } else if player.race is none {
      "Run the race"
    } else {
      "Resume"
    }
  </button>
}
