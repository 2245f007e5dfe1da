// The pictures that tests share. A test that saves one gives it its name here as a title, unless
// the title tells its part in that test. Each word is a row, and # is a filled square.

// Beside each is what it scores by the usual rules.
pub const block = "## ##"                          // 6
pub const corner = "#. ##"                         // 7
pub const gate = "#.# #.#"                         // 7
pub const hook = "##.# .###"                       // 8
pub const plus = ".#. ### .#."                     // 8
pub const tee = "### .#. .#."                      // 8
pub const stair = "#.. ##. ###"                    // 11
pub const heart = ".#.#. ##### ##### .###. ..#.."  // 20

// These two get stuck, since each has two answers.
pub const slope = "#. .#"
pub const rain = "#.. ..# ... ###"

// ## Large pictures

pub const cat = """
  #...#..... ##.##..... #####..... #.#.#...## #####....#
  .###.....# .#####...# .######.## .########. ########..
  """

pub const teacup = """
  ..#..#.... .#..#..... ..#..#.... .......... ########..
  ########## ########.# ########## .######... ..####....
  """

pub const torii = """
  ##................##
  ####################
  .##################.
  ...###...##...###...
  ...###...##...###...
  .##################.
  .##################.
  ...###........###...
  ...###...##...###..#
  ...###..####..###.##
  #..###..####..###.##
  ##.###...##...###..#
  ##.###........###..#
  #..###........###...
  #..###..###...###...
  ..#####......#####..
  ..#####...##.#####..
  ###...#####.....####
  ..####....######....
  ####..######..####..
  """

pub const carp = """
  .......####.........
  .....########.....##
  ...####.##.####..###
  .##.###########.###.
  ######.##.##.######.
  ..#############.###.
  .######.##.###...###
  ....########......##
  ......##..##........
  ##.......##...###..#
  .#####.....####.####
  """

pub const pagoda = """
  ......#......
  ......#......
  .....###.....
  #...#####...#
  .###########.
  ....#.#.#....
  ....#####....
  #..#######..#
  #############
  ...##.#.##...
  ...#######...
  #.#########.#
  #############
  ..##..#..##..
  ..##..#..##..
  ..#########..
  ..###...###..
  ..###...###..
  .####...####.
  #############
  """
