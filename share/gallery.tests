// Pictures like those that contributors send, for scenes and screenshots.

pub const fuji = """
  ............##. ...........#### ......###..#### .....#...#..##. .....#.#.#.....
  ....#######.... ...#########... ..###########.. .#############. ###############
  """

pub const torii = """
  #.............# ############### .#############. ...##..#..##... ...##..#..##...
  .#############. ...##.....##... ...##.....##... ...##.....##... ...##.....##...
  ...##.....##... ..####...####..
  """

pub const cat = """
  #...#..... ##.##..... #####..... #.#.#...## #####....#
  .###.....# .#####...# .######.## .########. ########..
  """

pub const teacup = """
  ..#..#.... .#..#..... ..#..#.... .......... ########..
  ########## ########.# ########## .######... ..####....
  """
