// Crumbs in Orbit: a puzzle about clearing breakfast out of a weightless cabin.
import icons { Icon }
import widgets/dialog { ConfirmDialog }
import widgets/toasts { ToastList }
import ./aim
import ./bench { Bench }
import ./board { Board, Sky }
import ./cabins { Cabins }
import ./checking { Checking }
import ./help { Help }
import ./keys
import ./mirror
import ./my_cabins
import ./my_stars
import ./panel { Briefing, Gauges, Tools, Vents }
import ./result { Result }
import ./sending { UncopiedLink }
import ./session
import ./sound
import ./workshop

with sending.Copier = sending.BrowserCopier {}

claim never uses Storage.set except [
  my_stars.record_win,
  sound.toggle,
  workshop.keep,
  my_cabins.save,
  my_cabins.record_win,
  my_cabins.rename,
  my_cabins.delete,
]

claim before my_cabins.delete(_) { dialog.confirm returned true }

type Popup = cabins | help

var popup: Popup? = none

fn handle_key(event: KeyEvent) {
  aim.notice_keyboard()
  if checking.take_key(event) { return }
  chosen = keys.action_for(event) else return
  match chosen {
    :run(vent) => session.run(vent)
    :undo => session.undo()
    :restart => session.restart()
    :hint => session.ask_for_hint()
    :mirror => mirror.toggle()
    :choose(brush) => workshop.choose(brush)
    :undo_stroke => workshop.take_back()
    :cabins => @popup = :cabins
    :sound => sound.toggle()
    :help => @popup = :help
  }
}

view Page() {
  <div class="game dark" on.keydown={handle_key(event)}>
    <Sky/>
    <Header/>
    if workshop.is_open { <Bench/> } else { <Play/> }
    if @popup == :cabins { <Cabins on.close={@popup = none}/> }
    if @popup == :help { <Help on.close={@popup = none}/> }
    <Checking/>
    <UncopiedLink/>
    <ConfirmDialog/>
    <ToastList/>
  </div>
}

view Play() {
  <main>
    <Briefing/>
    <Gauges/>
    <Board/>
    <p class="caption" role="status"><span>{aim.words else session.notice}</span></p>
    <div class="controls"><Vents/><Tools/></div>
    <Result on.choose_cabin={@popup = :cabins}/>
  </main>
}

view Header() {
  <header>
    <h1>"Crumbs " <span>"in"</span> " Orbit"</h1>
    <button class="ghost" aria-label="Cabins" on.click={@popup = :cabins}>
      <Icon name={icons.layout_grid}/><span class="wide-only">"Cabins"</span>
    </button>
    <button class="ghost" aria-label="How to play" on.click={@popup = :help}>
      <Icon name={icons.circle_question_mark}/><span class="wide-only">"How to play"</span>
    </button>
    <button
      class="ghost icon"
      role="switch"
      aria-label="Sound"
      aria-checked={sound.is_on}
      on.click={sound.toggle()}
    >
      <Icon name={if sound.is_on { icons.volume_2 } else { icons.volume_x }}/>
    </button>
  </header>
}
