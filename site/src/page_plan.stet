// Which puzzles share a page. Working this out here, and not leaving it to the browser, keeps each
// puzzle whole and gives every page its heading.
import ../../share/clues { Clues }

pub table Space | quarters: Int {
  quarter       | 1
  half          | 2
  whole         | 4
}

// This leaves a square about 5 mm wide or more, however long the clues are.
pub fn Space.for_puzzle(clues: Clues) -> Space {
  if clues.rows.size > 15 { return :whole }
  if clues.rows.size > 10 or clues.columns.size > 10 { :half } else { :quarter }
}

// Returns how many puzzles each page has. They stay in order, and a half goes across the page.
pub fn page_sizes(spaces: [Space]) -> List<Size> {
  var sizes: List<Size> = [0], used = 0
  for space in spaces {
    used = used.ceil_div(space.quarters) * space.quarters + space.quarters
    if used > 4 {
      sizes.push(0)
      used = space.quarters
    }

    sizes[sizes.size - 1] += 1
  }

  sizes
}

expect page_sizes([]) == [0] and page_sizes([:whole]) == [1]
expect page_sizes([Space.quarter; 9]) == [4, 4, 1]
expect page_sizes([:quarter, :half, :quarter, :whole, :half, :half, :half]) == [2, 1, 1, 2, 1]
expect page_sizes([:half, :quarter, :quarter, :quarter, :quarter, :quarter, :half]) == [3, 3, 1]
