// The photograph and the track, side by side and at the same scale, so that their rows line up.
import ./canvases { Track }
import ./range { Range }
import ../rules/camera { columns, first_tick, last_tick }
import ../rules/runners { Runner }

const ticks_between_marks = 50

// The children are the photograph's layers, and `announcement` is laid over the track.
pub view Stage(
  lineup: List<Runner>,
  tick: Int,
  caption: Str,
  selected: Int? = none,
  is_pinned: Bool = false,
  on.seek: Int,
  announcement: view(),
  children: view(),
) {
  <div class="stage" class.pinned={is_pinned}>
    <figure>
      <figcaption><strong>"The photograph"</strong><span>{caption}</span></figcaption>
      <div class="paper">
        children()
        if tick >= first_tick {
          <div class="cursor" style.left="{percent_across(tick)}%"></div>
        }
      </div>
      <Ruler tick={tick} on.seek={on.seek(value)}/>
    </figure>
    <figure>
      <figcaption><strong>"The track"</strong><span class="clock">"Tick {tick}"</span></figcaption>
      <div class="arena">
        <Track lineup={lineup} tick={tick} selected={selected}/>
        announcement()
      </div>
      <p class="slit-note">"The camera sees only the red slit."</p>
    </figure>
  </div>
}

view Ruler(tick: Int, on.seek: Int) {
  <div class="ruler">
    <Range
      aria-label="Tick"
      min={first_tick}
      max={last_tick}
      notch={max(tick, first_tick)}
      on.slide={on.seek(value)}
    />
    for mark in first_tick + ticks_between_marks..last_tick by ticks_between_marks {
      <span aria-hidden="true" style.left="{percent_across(mark)}%">"{mark}"</span>
    }
  </div>
}

// Where the middle of a tick's column is.
fn percent_across(tick: Int) -> F64 { (F64(tick - first_tick) + 0.5) * 100.0 / F64(columns) }
