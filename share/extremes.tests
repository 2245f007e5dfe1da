import ./line { HiddenLine, answers, clue_and_line, line_of, lines_of_each_length }

fn extremes(clue: [Size], text: Str) -> (List<Size>, List<Size>)? {
  (try earliest(clue, line_of(text)), try latest(clue, line_of(text)))
}

expect extremes([3, 2], "........") == some(([0, 4], [2, 6]))
expect extremes([3], "..x....x.") == some(([3], [4]))
expect extremes([3], "....#.....") == some(([2], [4]))
expect extremes([1, 1], "..#...#..") == some(([2, 6], [2, 6]))
expect extremes([], "...") == some(([], []))
expect extremes([3], "..x..") is none

fn starts_in(answer: [Bool]) -> List<Size> {
  var starts = List<Size>()
  for at, is_filled in answer {
    if is_filled and answer.get(at - 1) != true { starts.push(at) }
  }

  starts
}

test "the extremes are those of all the line's answers" (hidden: HiddenLine, seed: u32) {
  for (clue, line) in lines_of_each_length(seed) + [clue_and_line(hidden)] {
    placings = answers(clue, line).map(answer => starts_in(answer))
    starts_by_run = List.filled_by(clue.size, run => placings.map(starts => starts[run]))
    expect earliest(clue, line) == starts_by_run.filter_map(starts => starts.min())
    expect latest(clue, line) == starts_by_run.filter_map(starts => starts.max())
  }
}
