// What she sees of a formula that takes several lines, and what Tab does to it.
import ./sight
import ./window { after, down, large, left, opening, right, seen_after, up }

test "samples that fit on lines have no box" {
  (title, meant) = each(
    ("Two squares", `p^{2}−q^{2}¦=(p+q)(p−q)`),
    ("Mind the signs", `7a−(3b−2a)¦−4(a−(b−5))¦+9`),
    ("Law of cosines", `c^{2}=a^{2}+b^{2}¦−2ab␣cos␣γ`),
    ("Factor", `x^{2}+5x+6=0`),
  )
  expect seen_after(opening(title)) == meant
}

test "a line breaks before a sign, before a relation or after a comma" {
  expect seen_after("\r", "12a + 34b + 56c + 7 = 9") == "12a+34b¦+56c+7¦=9"
  expect seen_after("\r", "a + b = 5, a - b = 1") == "a+b=5,¦a−b=1"
  expect sight.read_cells(after("\r", "3x + 5 = 2x - 7"), 2) == "3x+5¦=2x−7"
}

test "a product and a fraction stay on one line" {
  expect seen_after("\r", "(12a + 34b)(5c + 6)") == "(12a+□A)(□B)"
  expect seen_after("\r", "(12a + 34b + 56c + 78d)/2") == `{12a+34b+□A}/{2}`
}

test "an opened part has lines too, and they make no new pieces" {
  text = "F: (12a + 34b + 56c + 78d)/2"
  expect seen_after("\rn", text) == "12a+34b¦+56c+78d"
  expect seen_after("\rn{down}", text) == "12a"
  expect after("\rn{down}", text, cells: large)[0] == "F > numerator > term 1 of 4"
  expect after("\rn{down}{up}{up}", text, cells: large) == after("\r", text, cells: large)
}

test "Long polynomial has two lines, and each box on them opens by its letter" {
  keys = opening("Long polynomial")
  expect seen_after(keys) == `3x^{6}−5x^{5}¦+2x^{4}−□A+□B`
  expect seen_after("{keys}a") == `7x^{3}` and seen_after("{keys}b") == `x^{2}−11x+13`
}

test "a view that fits on lines isn't paged" {
  rows = after(opening("Two squares"), size: 4, cells: (80, 60))
  expect sight.read_cells(rows, 4) == "□A¦=□B" and rows[59].starts_with("? help")
}

// Switching to one line.

test "after Tab, a view that needs lines is on one line and paged" {
  rows = after(opening("Two squares") + "\t", size: 4, cells: (80, 60))
  expect rows[59] == "Space: more (1 of 2)  One line."
}

test "Tab in the list gives the preview one line, and the choice lasts" {
  keys = down.repeat(3) + "\t"
  expect seen_after(keys) == `p^{2}−q^{2}=□`
  expect seen_after(keys + each("\r", "\r{left}{right}", "t\x1ba?\x1b\r")) == `p^{2}−q^{2}=□A`
}

test "Tab keeps her place, and the last row says which she has" {
  keys = down.repeat(3) + "\t\ra\t"
  rows = after(keys, cells: large)
  expect rows[0] == "Two squares > right side" and rows[34] == "Several lines."
  expect seen_after(keys + up) == `p^{2}−q^{2}¦=(p+q)(p−q)`
  expect after("\t")[23] == "One line." and after("\t\t")[23] == "Several lines."
}

test "Tab does nothing in a menu, a message or the prompt" {
  keys = down.repeat(3) + each("t", "?", "/x")
  expect after("{keys}\t") == after(keys)
  expect after("{keys}\t\x1b", cells: large) == after(down.repeat(3), cells: large)
}
