// Reads an order from a file, which may have been damaged or edited since it was downloaded.
import json
import ./order { Order, most_dimensions, most_points }

pub type BadFile = not_an_order | too_large

pub fn BadFile.explain(self) -> Text {
  match self {
    :not_an_order => "That file isn't an order from this page, or it has been damaged."
    :too_large => "That file is too large. An order can have {most_points} points, and {most_dimensions} dimensions on each drawing."
  }
}

// Ids and numbers count up from 1, and nobody enters this many.
const highest_number = 1_000_000_000

// Fails if the text isn't an order that could have been entered here. These checks aren't
// claims on Order, since one saved order that broke them would make all the rest unreadable.
pub fn read(text: Str) -> Order fails BadFile {
  claim if succeeds {
    result.points.size <= 50 and result.workshop.size <= 100 and result.buyer.size <= 100
  }

  opened = json.try_decode<Order>(text) else fail BadFile.not_an_order
  if opened.points.size > most_points
      or max(opened.workshop.size, opened.buyer.size) > most_dimensions {
    fail BadFile.too_large
  }

  for point in opened.points {
    _ = opened.free_name(point.name, point.id) catch _ { fail BadFile.not_an_order }
  }

  numbers = opened.points.map(it => it.id)
    + opened.workshop.map(it => it.number)
    + opened.buyer.map(it => it.number)
  if not numbers.all(it => 1 <= it <= highest_number) { fail BadFile.not_an_order }
  opened
}
