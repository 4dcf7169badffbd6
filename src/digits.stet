// Counts the digits of a paged number, since one screenful of zeros looks like any other.
import ./formula { Formula }
import ./pages { Page }
import ./picture { Picture, Room }

// `whole` has those that are whole on the screenful, counting from 1 at the left.
pub type Digits { count: Size, whole: List<Size> }

// Returns none unless `part` is one number and is paged. The page shows some of `drawn`, its
// picture.
pub fn on_page(part: Formula, drawn: Picture, page: Page, room: Room) -> Digits? {
  if page.count <= 1 or part is not :atom(:number(_)) { return none }

  var count: Size = 0, whole = List<Size>()
  for (char, area) in drawn.letters() {
    if not char.is_digit() { continue }
    count += 1
    if area.columns.is_within(page.left, room.width)
        and area.rows.is_within(page.top, room.height) {
      whole.push(count)
    }
  }

  Digits { count, whole }
}

// A count of 1000 has no comma, here or in `in_view`.
pub fn Digits.total(self) -> Text { @count.with_noun("digit").replace(",", "") }

pub fn Digits.in_view(self) -> Text {
  match @whole {
    [] => @total()
    [only] => "digit {only} of {@count}"
    [first, .., last] => "digits {first} to {last} of {@count}"
  }
}
