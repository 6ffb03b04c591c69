// Crumbs in Orbit: a puzzle about clearing breakfast out of a weightless cabin.
import icons { Icon }
import ./aim
import ./board { Board, Sky }
import ./cabins { Cabins }
import ./panel { Briefing, Gauges, Tools, Vents }
import ./result { Result }
import ./session

var is_choosing_cabin = false

view Page() {
  <div class="game dark" on.keydown={aim.notice_keyboard()}>
    <Sky/>
    <header>
      <h1>"Crumbs " <span>"in"</span> " Orbit"</h1>
      <button class="ghost" on.click={@is_choosing_cabin = true}>
        <Icon name={icons.layout_grid}/>"Cabins"
      </button>
    </header>
    <main>
      <Briefing/>
      <Gauges/>
      <Board/>
      <p class="caption" role="status"><span>{aim.words else session.notice}</span></p>
      <div class="controls"><Vents/><Tools/></div>
      <Result on.choose_cabin={@is_choosing_cabin = true}/>
    </main>
    if @is_choosing_cabin { <Cabins on.close={@is_choosing_cabin = false}/> }
  </div>
}
