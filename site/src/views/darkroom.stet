// A card's photograph can take a tenth of a second, and the album may have hundreds. So they're
// developed one to a frame, and those far down a list wait until they're nearly in sight.
import browser

const developed_unseen = 8

var last_frame_taken = -1.0

// Until its turn comes, a card has blank paper and its title. `place` is where it is in its list.
pub view Darkroom(title: Str, place: Int, children: view()) {
  var is_near = false
  var is_developed = false

  fn observe(paper: HTMLElement) {
    observer = IntersectionObserver(
      entries => @is_near = entries.last()?.is_intersecting else @is_near,
      root_margin: "50%",
    )

    observer.observe(paper)
  }

  task develop {
    run while not @is_developed and (place < developed_unseen or @is_near)

    var frame = await Window.next_frame()
    while frame == @last_frame_taken { frame = await Window.next_frame() }
    @last_frame_taken = frame
    @is_developed = true
  }

  if @is_developed {
    children()
  } else {
    if place < developed_unseen {
      <div class="paper"></div>
    } else {
      <div class="paper" on.mount={observe(element)}></div>
    }
    <strong class="name" dir="auto">{title}</strong>
  }
}
