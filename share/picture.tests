pub fn sketch(text: Str) -> Picture { Picture.read(text) else panic("that isn't a picture") }

test "a picture is written as it's read" {
  text = each("#. ##", "#.. .## ... ###")
  expect "{sketch(text)}" == text
}

test "only a rectangle of 2 to 20 squares a side is a picture" {
  expect Picture.read(each("", "##", "# #", "## #", "#. .x", "## ".repeat(21))) is none
  expect Picture.read("{"#".repeat(21)} ".repeat(2)) is none
  expect Picture.read("{"#".repeat(20)} ".repeat(20)) is not none
}

test "x counts across and y counts down" {
  picture = Picture.drawn_by(3, 2, (x, y) => x == 2 and y == 0)
  expect picture == sketch("..# ...")
  expect picture.is_filled(2, 0) and not picture.is_filled(0, 2) and not picture.is_filled(-1, 0)
}

expect Picture.blank(2, 3).is_blank() and not sketch(".. .#").is_blank()
