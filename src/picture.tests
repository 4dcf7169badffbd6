const plenty = Room { width: 100, height: 100 }

test "at size 1, a cell has two dots" {
  expect word("1+").enlarged(1, plenty) == ["▄█    ▄  ", " █  ▄▄█▄▄", " █    █  ", "▀▀▀      "]
}

test "a letter's ink grows with the square of its size" {
  size = each(1..=9)
  cells = letter('L').enlarged(size, plenty).join("")
  expect 2 * cells.count("█") + cells.count("▀") + cells.count("▄") == 11 * size * size
}

test "a box is a tile with its name cut out" {
  expect box('L').enlarged(1, plenty)
    == ["██▀██████", "██ ██████", "██ ██████", "██ ▀▀▀▀██", "▀▀▀▀▀▀▀▀▀"]
}

test "neighbors line up on their axes" {
  pair = beside([letter('y'), box('A')])
  expect (pair.width, pair.height, pair.axis) == (15, 10, 4)
}

test "too little room cuts a picture, and doesn't shrink it" {
  expect letter('L').enlarged(2, Room { width: 3, height: 2 }, top: 5) == ["██    ", "██████"]
}
