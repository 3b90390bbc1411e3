import ./views/demonstration { Demonstration }

view Page() {
  <div class="page dark">
    <main>
      <h1>"Photo Finish Portraits"</h1>
      <Demonstration/>
    </main>
  </div>
}
