// Crumbs in Orbit: a puzzle about clearing breakfast out of a weightless cabin.
import ./board { Board, Sky }
import ./session

view Page() {
  <div class="game dark">
    <Sky/>
    <header><h1>"Crumbs " <span>"in"</span> " Orbit"</h1></header>
    <main>
      <section class="briefing">
        <h2>{session.level.name}</h2>
        <p>{session.level.lesson}</p>
      </section>
      <Board/>
    </main>
  </div>
}
