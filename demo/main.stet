// Plans a small bookcase, and prints the steps to follow at the saw. Lengths are in millimeters.
import sheetcut { Job, Layout, Piece, Rect, Sheet, UsefulSize, plan }

const bookcase = Job {
  // The grain runs along each sheet's width, so it will run along the width of these too.
  pieces: [
    Piece { name: "side", width: 1100, height: 300, quantity: 2 },
    Piece { name: "shelf", width: 764, height: 300, quantity: 4 },
    Piece { name: "plinth", width: 764, height: 80 },
    Piece { name: "brace", width: 100, height: 260, quantity: 2, may_turn: true },
    Piece { name: "rail", width: 2600, height: 60 },
  ],
  sheets: [
    Sheet { name: "full sheet", width: 2440, height: 1220, quantity: 3 },
    Sheet { name: "offcut", width: 900, height: 400 },
  ],
  blade_width: 3,
  max_direction_changes: 2,
  useful_size: UsefulSize { width: 300, height: 100 },
}

fn describe(rect: Rect) -> Text { "{rect.width} x {rect.height} at ({rect.x}, {rect.y})" }

fn print_layout(job: Job, layout: Layout) {
  Console.print("Take one {job.sheets[layout.sheet].name}.")
  for index, cut in layout.cuts {
    edge = match cut.direction {
      :horizontal => "top"
      :vertical => "left"
    }

    Console.print(
      "  {index + 1}. Cut the {describe(cut.panel)}, {cut.offset} from its {edge} edge."
    )
  }

  for part in layout.parts {
    note = if part.is_turned { ", turned" } else { "" }
    Console.print("  {job.pieces[part.piece].name}: {describe(part.rect)}{note}")
  }

  for remnant in layout.remnants {
    Console.print("  {if remnant.is_useful { "keep" } else { "scrap" }}: {describe(remnant.rect)}")
  }

  Console.print(
    "  {layout.part_area()} in parts + {layout.remnant_area()} left + {layout.blade_loss()} sawdust = {job.sheets[layout.sheet].area()}"
  )
}

fn main() {
  result = plan(bookcase)
  for layout in result.layouts { print_layout(bookcase, layout) }
  for entry in result.unplaced {
    Console.print(
      "Not placed: {entry.quantity} {bookcase.pieces[entry.piece].name} ({entry.reason})"
    )
  }
}
