// Where the bumps are. Each row of a map is a track, and each character is a patch.
//
// Each country's first map is its ordinary road, and the rest are the order book's, two to a week.
// plans.tests rides them all, so run it after changing one.
import ./surface { Surface }

pub const lane_maps = [
  read_map([
    "....oooooo.......======........oooooooo.....^^^......=======........oooooo...=====........",
    "........oooooo.......oooooo..=====.......oooooo....oooo......======.....oooooooo...ooo....",
    ".............====........^^.......======.......=====.....^^^.....ooooo.^^^.....ooooo......",
  ]),
  // Week 2, Tuesday
  read_map([
    ".....======....^^....=====.......oooooo......^^^.......oooo.......=====....ooooooo........",
    ".....ooooooo.........========....oooo........====...oooooooo....^^^....ooooo......====....",
    "...........oooo.....=======....ooooooo.........=======...ooooooo........^^......oooo......",
  ]),
  // Week 2, Thursday
  read_map([
    "....^^....oooooooo....======........ooooo.....======...^^^........oooooo...^^^............",
    ".......oooooo.......========...ooooo...====....oooooo.......^^^...oooooooo...====.........",
    ".......oooooo.........====.......ooooooo........^^.......=====........oooo......^^^.......",
  ]),
  // Week 3, Tuesday
  read_map([
    "....=======........^^^...======.......ooooo.......=======....ooooooo.....=======..........",
    "...........oooo.....=======.........^^^...ooooooo...=======....^^....=======...oooo.......",
    ".......^^^...========......ooooooo....====....ooooo.....====.......oooo.....========......",
  ]),
  // Week 3, Thursday
  read_map([
    "...........^^.....=======.....ooooo...=======......ooooooo.........^^.....====............",
    "...........====.........oooo....========....oooo........=====.....oooooooo.....=======....",
    "...........oooooo........^^^.....ooooooo......======......ooooooo.....======..............",
  ]),
  // Week 4, Tuesday
  read_map([
    "............oooooooo.........=======......^^^......========.........oooooooo...^^.........",
    "............^^........=======....ooooo.......^^.......========.........ooooo...=======....",
    ".....======.........ooooo...========......oooo....====...oooooo......========.....oooo....",
  ]),
  // Week 4, Thursday
  read_map([
    ".........oooo.........=====........oooooo.........^^.........=======.....oooooo...^^^.....",
    "..........^^.........oooooo.....=======.........^^....======......ooooo........=======....",
    "............=======.........oooooooo....^^^.........ooooooo...====....oooo.....=======....",
  ]),
]

pub const boardwalk_maps = [
  read_map([
    "....=======....ooooo...^^^....========...oooo..^^^^....======..ooooooo.....",
    ".....oooo..========..ooooo..======...^^^...=======..ooooo...====..^^^^.....",
    ".........^^^.....=======...oooooo..======....oooooo..^^^..ooooo..=====.....",
  ]),
  // Week 2, Monday
  read_map([
    "....^^^...=====..^^^..======....ooooo...====....ooooooo....========........",
    "....oooooo..^^^...====....oooo..====...oooooooo...^^^...ooooooo...=====....",
    ".......======...^^^....oooooooo....====..oooooooo...=======..oooooooo......",
  ]),
  // Week 2, Wednesday
  read_map([
    "........ooooooo....========....^^^..=======...^^^....oooooooo...=======....",
    ".....^^^...ooooo....====..^^^....====..oooooo...======..oooooooo..^^^^.....",
    ".....=======..^^^^..=======...ooooooo....======....^^^^..======....oooo....",
  ]),
  // Week 3, Monday
  read_map([
    ".......=======..^^^^...=======....^^^^..=======..^^^..ooooo...=====........",
    ".....=====..^^^^...======...^^^..=====..^^^^..ooooooo....====...oooo.......",
    ".......=======....^^^^....====...^^^^....oooooo...^^^^...oooooooo..====....",
  ]),
  // Week 3, Wednesday
  read_map([
    "........ooooooo..========..oooooooo..========..oooooo...======..^^^........",
    "......oooo...=======..^^^^...========..^^^..======....oooooooo...^^^^......",
    "......========....oooooo....^^^^....======..^^^...ooooo..^^^^....oooo......",
  ]),
  // Week 4, Monday
  read_map([
    "......======...oooo..======...^^^...=====...^^^^..oooo....=====..oooo......",
    "........=====...oooo....=======..^^^..oooooo..=====...oooooooo....=====....",
    ".....=====...^^^^...ooooo...=======..oooooo....^^^^..========...ooooooo....",
  ]),
  // Week 4, Wednesday
  read_map([
    ".....======..^^^^....oooooo....====..oooo...=======..oooooooo....^^^.......",
    ".....^^^....ooooo..^^^^...oooooooo...^^^....=====...ooooooo..========......",
    "........oooo..^^^...=====....^^^...====....^^^^..=====...oooo..=====.......",
  ]),
]

pub const wood_maps = [
  read_map([
    "....^^^^...ooooo..^^^^^...=====..^^^^^..oooo.^^^^..=====....",
    ".....====..^^^^...=====..^^^^..ooooo..^^^^^..=====.^^^^.....",
    "....ooooo...=====..^^^..oooo..^^^^^..=====..^^^^.ooooooo....",
  ]),
  // Week 2, Friday
  read_map([
    "......^^^...ooooo..^^^^...ooooo...^^^..======..^^^..oooo....",
    "......=====..oooo...======..^^^^..oooo...^^^^...oooo........",
    ".....oooooo...^^^...ooooo..^^^..====..^^^^^...======........",
  ]),
  // Week 2, Saturday
  read_map([
    ".....^^^^..======..^^^^..======..oooo..^^^^...======........",
    ".....^^^^...ooooo..^^^...ooooo...=====...^^^^^...=====......",
    "....oooooo..^^^^..ooooo...====..oooooo..====..^^^...oooo....",
  ]),
  // Week 3, Friday
  read_map([
    "......=====...^^^^...====..^^^...oooooo...======...^^^......",
    "....oooooo..^^^...====..^^^^^..=====..^^^^..=====..^^^......",
    "......^^^..=====..^^^^^...oooooo...^^^^..ooooo..======......",
  ]),
  // Week 3, Saturday
  read_map([
    "......^^^^^..oooo...^^^^..oooooo..^^^^^..oooooo...^^^^^.....",
    "......======..^^^..oooooo..======..oooo..=====..ooooo.......",
    "......oooo...^^^^...=====..^^^^^...======..oooooo...^^^.....",
  ]),
  // Week 4, Friday
  read_map([
    ".....=====..oooooo...^^^^^...======..oooo..^^^^^...=====....",
    "....=====..^^^^^..oooo...^^^^^..======..^^^^^...====........",
    "....======..oooo..^^^..======..ooooo..^^^^^..====..oooo.....",
  ]),
  // Week 4, Saturday
  read_map([
    "....^^^^...ooooo...^^^..====..^^^..oooo..^^^..=====.........",
    "....=====...^^^^...oooooo...=====...^^^...oooooo...^^^^^....",
    "....^^^^^..======...ooooo..^^^...oooo...^^^..====..^^^......",
  ]),
]

table read_patch(mark: u8) -> Surface {
  'o'  => :cobbles
  '='  => :planks
  '^'  => :roots
  else => :smooth
}

fn read_map(rows: [Str]) -> List<List<Surface>> { rows.map(row => row.bytes.map(read_patch)) }
