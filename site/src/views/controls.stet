// The panel in which a shape is chosen and given its settings.
import icons { Icon }
import ./canvases { Badge }
import ./range { Range }
import ../rules/runners { Color, Setting }
import ../rules/wording { explanation, name_of, reading }
import ../state/editor { editor }

// The children are the screen's own tools.
pub view Controls(work: editor, children: view()) {
  <section class="panel" aria-label="Shapes and settings">
    <div class="toolbar">
      <Shapes work={work}/>
      <div class="tools">
        children()
        <div class="history">
          <button class="ghost" disabled={not work.can_undo} on.click={work.step_back()}>
            <Icon name={icons.undo_2}/>"Undo"
          </button>
          <button class="ghost" disabled={not work.can_redo} on.click={work.step_forward()}>
            <Icon name={icons.redo_2}/>"Redo"
          </button>
        </div>
      </div>
    </div>
    <div class="sliders">
      for setting in Setting.all { <Slider work={work} setting={setting}/> }
    </div>
  </section>
}

view Shapes(work: editor) {
  <div class="shapes" role="group" aria-label="Shapes">
    for position, runner in work.lineup key position {
      <button
        class="plain"
        aria-label={name_of(runner, position)}
        aria-pressed={position == work.selected}
        on.click={
          work.settle()
          work.select(position)
        }
      >
        <Badge runner={runner}/>
      </button>
    }
  </div>
}

pub view ColorMenu(work: editor) {
  <select aria-label="Color" value={work.runner.color} on.change={work.paint(value)}>
    for color in Color.all { <option value={color.name}>{color.name}</option> }
  </select>
}

view Slider(work: editor, setting: Setting) {
  live is_idle = not work.runner.is_affected_by(setting)

  <div class="slider" class.idle={@is_idle}>
    <strong>{setting.label}</strong>
    <span class="reading">{reading(work.runner, setting)}</span>
    <Range
      aria-label={setting.label}
      aria-valuetext={reading(work.runner, setting)}
      min={setting.least}
      max={setting.most}
      disabled={@is_idle}
      notch={work.runner.get(setting)}
      on.slide={work.adjust(setting, value)}
      on.change={work.settle()}
    />
    <small>{explanation(work.runner, setting)}</small>
  </div>
}
