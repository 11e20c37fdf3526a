import ./game
import ./panels/build { Build }
import ./panels/study { Study }
import ./stage { Stage }

view Page() {
  <div class="show dark">
    <header><h1>"Pack the Contortionist"</h1></header>
    <main>
      <Stage/>
      <section class="panel">
        match game.round.phase {
          :studying => <Study/>
          :building | :revealed => <Build/>
        }
      </section>
    </main>
  </div>
}
