test "what fits is one page" {
  room = Room { width: 40, height: 20 }
  word = picture.word("12")
  expect of_pictures([word], 2, room, each(0, 1))
    == Page { rows: word.enlarged(2, room), number: 1, count: 1 }
}

test "the screenfuls cover every dot" (length: u8, spare: u8) {
  available = Int(spare) + 1
  found = starts(length, available)
  for dot in 0..Int(length) { expect found.any(start => start <= dot < start + available) }
}

test "words wrap, and a long one is broken" {
  expect wrap("term 2 of 3 numerator", 40) == ["term 2", "of 3", "numera-", "tor"]
  expect wrap("", 40) == [""]
}

test "turning pages goes round" {
  room = Room { width: 30, height: 9 }
  expect [0, 1, 2].map(turns => of_text("right side", 1, room, turns).number) == [1, 2, 1]
  expect of_text("right side", 1, room, 1).rows == picture.word("side").enlarged(1, room)
}

test "a page stays inside any window" (size: LetterSize, columns: u8, rows: u8, turns: u8) {
  page = of_text("Été: x + 1", size, picture.room(columns, rows, size), turns)
  expect page.rows.size <= rows and page.rows.all(row => row.char_count() <= columns)
}
