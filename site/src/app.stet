import ./rules/camera { preview }
import ./rules/solutions { horse }
import ./views/canvases { Film }
import ./views/stage { Stage }

view Page() {
  var tick = 400

  <div class="page dark">
    <main>
      <h1>"Photo Finish Portraits"</h1>
      <Stage lineup={horse} tick={@tick} caption="Preview" on.seek={@tick = value}>
        <Film photo={preview(horse)} lineup={horse} label="The photograph"/>
      </Stage>
    </main>
  </div>
}
