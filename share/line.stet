// One row or column, as far as it has been worked out.

pub type Square = open | filled | blank

// Whether every square that's settled is as it is in `answer`.
pub spec fn agrees(line: [Square], answer: [Bool]) -> Bool {
  line.size == answer.size
    and every at, square in line { square is :open or (square is :filled) == answer[at] }
}
