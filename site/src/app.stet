// Crumbs in Orbit: a puzzle about clearing breakfast out of a weightless cabin.
import ./aim
import ./board { Board, Sky }
import ./panel { Gauges, Tools, Vents }
import ./session

view Page() {
  <div class="game dark" on.keydown={aim.notice_keyboard()}>
    <Sky/>
    <header><h1>"Crumbs " <span>"in"</span> " Orbit"</h1></header>
    <main>
      <section class="briefing">
        <h2>{session.level.name}</h2>
        <p>{session.level.lesson}</p>
      </section>
      <Gauges/>
      <Board/>
      <p class="caption" role="status"><span>{aim.words else session.notice}</span></p>
      <div class="controls"><Vents/><Tools/></div>
    </main>
  </div>
}
