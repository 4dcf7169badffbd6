// Counts the digits of a paged number, since one screenful of zeros looks like any other.
import ./pages { Page }
import ./picture { Picture, Room }

// `whole` has those that are whole on the screenful, counting from 1 at the left.
pub type Digits { count: Size, whole: List<Size> }

// `number` is the picture that the page shows a part of.
pub fn on_page(number: Picture, page: Page, room: Room) -> Digits {
  var count: Size = 0, whole = List<Size>()
  for (char, area) in number.letters() {
    if not char.is_digit() { continue }
    count += 1
    if area.columns.is_within(page.left, room.width)
        and area.rows.is_within(page.top, room.height) {
      whole.push(count)
    }
  }

  Digits { count, whole }
}

pub fn Digits.total(self) -> Text {
  if @count == 1 { "1 digit" } else { "{@count} digits" }
}

pub fn Digits.in_view(self) -> Text {
  match @whole {
    [] => @total()
    [only] => "digit {only} of {@count}"
    [first, .., last] => "digits {first} to {last} of {@count}"
  }
}
