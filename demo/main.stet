// Draws a recipient field in a terminal, at several sizes. Widths are in terminal cells.
import chips { Chip, Slot, Space }
import unicode

data Recipient { name: Text, is_required: Bool = false }

const recipients: List<Recipient> = [
  Recipient { name: "Ada Lovelace" },
  Recipient { name: "Bo" },
  Recipient { name: "Maximiliane Oberhauser" },
  Recipient { name: "Grace Hopper" },
  Recipient { name: "Li Na" },
  Recipient { name: "Legal", is_required: true },
]

const brackets_width = 2

fn measure_chip(recipient: Recipient) -> Chip {
  Chip {
    full_width: unicode.display_width(recipient.name) + brackets_width,
    shortest_width: 6 + brackets_width,
    is_required: recipient.is_required,
  }
}

fn counter_text(count: Size) -> Text { "+{count} more" }

fn measure_counter(count: Size) -> Size { unicode.display_width(counter_text(count)) }

fn draw(edit lines: List<Text>, slot: Slot, text: Str) {
  lines[slot.row] = unicode.fit(lines[slot.row], slot.x) + text
}

fn print_recipients(space: Space) {
  layout = chips.layout(recipients.map(measure_chip), space, measure_counter, field_width: 5)

  var lines = List<Text>.filled(layout.row_count, "")
  for chip in layout.visible {
    name = unicode.fit(recipients[chip.index].name, chip.slot.width - brackets_width)
    draw(edit lines, chip.slot, "[{name}]")
  }

  if layout.counter is some(counter) { draw(edit lines, counter.slot, counter_text(counter.count)) }
  if layout.field is some(field) { draw(edit lines, field, "_".repeat(field.width)) }

  border = "─".repeat(space.width)
  Console.print("┌{border}┐")
  for line in lines { Console.print("│{unicode.fit(line, space.width)}│") }
  Console.print("└{border}┘")

  hidden_names = layout.hidden.map(index => recipients[index].name)
  if not hidden_names.is_empty() { Console.print(" Hidden: {hidden_names.join(", ")}") }
}

fn main() {
  for (width, max_rows) in [(46, 2), (32, 2), (23, 2), (36, 1)] {
    print_recipients(Space { width, max_rows, gap: 1 })
  }
}
