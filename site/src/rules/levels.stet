// The cabins to clean, in order. legend.stet explains the drawings.
import ./game { Game }
import ./scene { Scene }

// A player may take this many bursts more than the fewest possible.
const spare_bursts = 2

// `par` is the fewest bursts that can win. Progress is saved under `name`.
pub data Level { name: Text, lesson: Text, par: Size, drawing: Text }

pub fn Level.start(self) -> Scene { Scene.from_text(@drawing) }

pub fn Level.new_game(self) -> Game {
  claim result.burst_limit == @par + 2 and result.scenes == [@start()]

  Game(@start(), @par + spare_bursts)
}

pub const levels: List<Level> = [
  Level {
    name: "Good morning",
    lesson: "Breakfast is loose! Press the green filter to pull everything three squares toward it. "
      + "Catch all the food, but not the ring.",
    par: 2,
    drawing: """
       #########
      ##.*.....##
      #o...*....#
      #F..*...@.#
      #.....*...#
      ##o......##
       #########
      """,
  },
  Level {
    name: "Mind the ring",
    lesson: "The ring must stay out of the filter. "
      + "A fan only pulls, so use it to get the ring to the back of the line.",
    par: 3,
    drawing: """
       #########
      ##*......##
      #F...#....#
      #*..@#....#
      #....#...V#
      ##*......##
       #########
      """,
  },
  Level {
    name: "Round the table",
    lesson: "Things take the shortest open route. "
      + "Point at a vent to see where its burst would leave them.",
    par: 3,
    drawing: """
       #########
      ##..@V...##
      #.........#
      #...###...#
      #..*......#
      ##F..*.*V##
       #########
      """,
  },
  Level {
    name: "Raspberry juice",
    lesson: "A crumb that touches a droplet sticks to it. "
      + "The filter takes a whole clump as soon as any of it arrives.",
    par: 3,
    drawing: """
       #########
      ##..@.*..##
      #.........#
      #F..o....V#
      #.*....*..#
      ##...V...##
       #########
      """,
  },
  Level {
    name: "End on",
    lesson: "A clump never turns. "
      + "Broadside, it wedges in a hatch, so have it stick together the right way round.",
    par: 3,
    drawing: """
       #########
      ##.*#@.V.##
      #...#.....#
      #F..=..o..#
      #...#.....#
      ##*.#.*V.##
       #########
      """,
  },
  Level {
    name: "The cork",
    lesson: "Air can't pass through a clump. "
      + "Wedge one in the hatch, and whatever is behind it stays still.",
    par: 4,
    drawing: """
       #########
      ##..*#...##
      #F...#o...#
      #...*=..@V#
      #....#....#
      ##..V#*F.##
       #########
      """,
  },
  Level {
    name: "The long way",
    lesson: "Plug one hatch, and the air goes round by the other.",
    par: 4,
    drawing: """
       ###########
      ##*.*.#...V##
      #.....=.....#
      #F...o#.....#
      #..@..#.....#
      #.....=.....#
      ##..V*#....##
       ###########
      """,
  },
  Level {
    name: "Porridge",
    lesson: "Clumps go on growing. One big lump can be easier to land than six scraps.",
    par: 5,
    drawing: """
        #########
       ##...V.*.##
      ##..*.@....##
      #....#.#..o.#
      #V.....*...V#
      #....#.#..*.#
      ##.........##
       ##...F.o.##
        #########
      """,
  },
  Level {
    name: "The tunnel",
    lesson: "A clump in the tunnel is a piston. Nothing behind it feels the pull.",
    par: 5,
    drawing: """
      ######  #####
      #V...#  #...#
      #....####..F#
      #..*.=..=*.o#
      #@..o####...#
      #..V.#  #*V.#
      ######  #####
      """,
  },
  Level {
    name: "The pantry",
    lesson: "There are two doors to the filter, and you can choose which one is open.",
    par: 5,
    drawing: """
       ###########
      ##Vo..*.*..##
      #...##=##.@.#
      #...#o..#...#
      #...=.F*#..V#
      #...#...#...#
      #...#####*..#
      ##.....V...##
       ###########
      """,
  },
  Level {
    name: "Three rooms",
    lesson: "Either filter will take the food, and either would take the ring.",
    par: 6,
    drawing: """
       ###########
      ##o.#.V.#..##
      #...=...#.*.#
      #F.*#...=..F#
      #...#.o.#.@.#
      ##.*#.V.#*.##
       ###########
      """,
  },
  Level {
    name: "The cupola",
    lesson: "A fine view, and nothing but corners to snag on.",
    par: 6,
    drawing: """
          #####
         ##.V.##
       ###*....###
      ##*...#..*.##
      #V...###...V#
      ##...o#@*.o##
       ###.....###
         ##.Fo##
          #####
      """,
  },
  Level {
    name: "Crew quarters",
    lesson: "Four rooms and four hatches. Where does the air go if one is shut?",
    par: 6,
    drawing: """
       ###########
      ##V...#...*##
      #.....=....V#
      #.....#*....#
      ###=#####=###
      #o...*#.@...#
      #F....=.....#
      ##..*.#o..V##
       ###########
      """,
  },
  Level {
    name: "Second helpings",
    lesson: "The ring starts right beside the filter. Get it clear first.",
    par: 7,
    drawing: """
       ###########
      ##..oV#.@F.##
      #.....#.....#
      #..#..=.o#..#
      #.*#..#*.#*.#
      #V.#..=..#.V#
      #...*.#.....#
      ##....#.*..##
       ###########
      """,
  },
  Level {
    name: "The wedding breakfast",
    lesson: "The ceremony is in five minutes, and all of Earth is watching.",
    par: 7,
    drawing: """
        #########
       ##..V#...##
      ##*...=.o.@##
      #..o.*#....F#
      #..#=###=#..#
      #F...*#..*..#
      ##....=o...##
       ##...#V.*##
        #########
      """,
  },
]
