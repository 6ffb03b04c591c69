// What to tell a player who is stuck.
import ./game { Game }
import ./solver { Search }

pub type Hint =
  | run(vent: Int, bursts_to_win: Int)  // The win counts this burst too.
  | take_back(bursts: Int)

// Searches from the latest scene, and then from each earlier one, until it finds a way to win.
pub type HintSearch { game: Game, taken_back: Int = 0, search: Search }

pub fn HintSearch.new(take game: Game) -> HintSearch {
  require game.outcome() != :won

  search = Search(game.scene(), game.bursts_left())
  HintSearch { game, search }
}

// It's none while there's more to do.
pub fn HintSearch.advance(edit self) -> Hint? {
  match try @search.advance() {
    :winnable(_) if @taken_back > 0 => :take_back(@taken_back)
    :winnable(vents) => :run(vents[0], vents.size)
    :hopeless => {
      if @game.bursts_used() == 0 { panic("every level can be won from its start") }
      @game.undo()
      @taken_back += 1
      @search = Search(@game.scene(), @game.bursts_left())
      none
    }
  }
}

pub fn Hint.words(self, game: Game) -> Text {
  match self {
    :run(vent, 1) => "{game.scene().cabin.vent_name(vent)} finishes the job."
    :run(vent, bursts) =>
      "Try {game.scene().cabin.vent_name(vent)}. You can win in {bursts} more bursts."
    :take_back(bursts) =>
      "There's no winning from here. Undo {bursts.with_noun("burst", "bursts")}."
  }
}
