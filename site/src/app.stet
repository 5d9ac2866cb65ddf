import ./state/studio
import ./views/stage { Stage }

view Page() {
  <main class="page dark mood-{studio.piece.mood.name}">
    <header class="masthead">
      <h1>"The Juggler’s Piano"</h1>
      <p class="muted">"Real juggling patterns, whose bounces play a tune."</p>
    </header>
    <div class="show">
      <Stage/>
    </div>
  </main>
}
