// The Sentence Cave grows a chapter into mineral strands that show its rhythm.
import ./stage { Stage }

view Page() {
  <div class="app dark">
    <header>
      <h1>"The Sentence Cave"</h1>
    </header>
    <main><Stage/></main>
  </div>
}
