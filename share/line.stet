// One row or column, as far as it has been worked out.
import ./clues { has_clue }

pub type Square = open | filled | blank

// Whether every square that's settled is as it is in `answer`.
pub spec fn agrees(line: [Square], answer: [Bool]) -> Bool {
  line.size == answer.size
    and every at, square in line { square is :open or (square is :filled) == answer[at] }
}

// A whole line, as a reader might fill it in.
pub spec data Answer { squares: [Bool] }

pub spec fn is_possible(answer: Answer, clue: [Size], line: [Square]) -> Bool {
  has_clue(answer.squares, clue) and agrees(line, answer.squares)
}

// Whether these squares are open, and giving them this mark would be no guess.
pub spec fn are_forced(clue: [Size], line: [Square], positions: [Size], mark: Square) -> Bool {
  (every at in positions { at < line.size and line[at] is :open }) and every answer: Answer {
    if is_possible(answer, clue, line) {
      every at in positions { answer.squares[at] == (mark is :filled) }
    }
  }
}

// A line that has as many filled squares as its answer has the same ones.
pub proof fn all_are_found(line: [Square], answer: [Bool]) {
  require agrees(line, answer)

  spec found = line.count(square => square is :filled)
  spec wanted = answer.count(is_filled => is_filled)
  claim found <= wanted
  claim if found == wanted {
    every at, square in line { answer[at] == (square is :filled) }
  }

  if line.size > 0 {
    all_are_found(line[..line.size - 1], answer[..line.size - 1])
  }
}
