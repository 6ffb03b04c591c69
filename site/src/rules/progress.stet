// The player's best result in each cabin, which is saved in the browser.
import json { Json }
import ./levels { Level, levels }

pub const most_stars = 3

// The fewest bursts that each level has been won in, by the level's name.
pub data Progress { best: Map<Text, Int> = Map() }
Progress is Json

pub fn Progress.record(edit self, level: Str, bursts: Int) {
  claim @best.get(level) == min(bursts, (old @best).get(level) else bursts)

  // No result is ever lost or made worse.
  claim every name, before in old @best { @best.get(name) is some(now) and now <= before }

  // No other level gains a result, or has its own changed.
  claim every name, now in @best { name == level or (old @best).get(name) == now }

  @best[level] = min(bursts, @best.get(level) else bursts)
}

pub data Win { level: Text, bursts: Int }

// Adds one tab's wins to the progress that another may have added to meanwhile.
pub fn Progress.with_wins(self, wins: [Win]) -> Progress {
  // Neither tab's results are lost or made worse, and none is made up.
  claim every name, before in @best { result.best.get(name) is some(now) and now <= before }
  claim every win in wins {
    result.best.get(win.level) is some(now) and now <= win.bursts
  }

  claim every name, now in result.best {
    @best.get(name) == now or any win in wins { win.level == name and win.bursts == now }
  }

  var joined = self
  for win in wins { joined.record(win.level, win.bursts) }
  joined
}

// What a win earns: all the stars at par, and one fewer for each burst over.
pub fn stars_for(bursts: Int, par: Size) -> Int {
  claim 1 <= result <= most_stars and (result == most_stars) == (bursts <= par)
  claim if par <= bursts <= par + 2 { result == 3 - (bursts - par) }

  if bursts <= par { 3 } else if bursts == par + 1 { 2 } else { 1 }
}

// It's 0 for a level that hasn't been won.
pub fn Progress.stars(self, level: Level) -> Int {
  claim match @best.get(level.name) {
    some(bursts) => result == stars_for(bursts, level.par)
    none => result == 0
  }

  @best.get(level.name).map(bursts => stars_for(bursts, level.par)) else 0
}

pub fn Progress.total_stars(self) -> Int { levels.sum(level => @stars(level)) }

// The position of the first level that hasn't been won.
pub fn Progress.first_unwon(self) -> Int? {
  claim every i in 0..(result else levels.size) { @best.has(levels[i].name) }
  claim if result is some(i) { not @best.has(levels[i].name) }

  levels.find_where(level => not @best.has(level.name))
}
