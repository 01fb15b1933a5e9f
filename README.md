# chips
Fits chips (the small labels in a recipient field or a filter bar) into a limited number of rows,
with a counter for those that are hidden and room for a typing field. You measure and draw, and it
says where everything goes.

    ┌────────────────────────────────┐    ┌───────────────────────┐
    │[Ada Lovela…] [Bo] [Maximilian…]│    │[Ada Lo…] [Bo] [Maxim…]│
    │[Grace H…] [Li Na] [Legal] _____│    │[Legal] +2 more _______│
    └────────────────────────────────┘    └───────────────────────┘

Those come from demo/main.stet, a whole program to start from. `stet run demo/main.stet` runs it.

## Using it
Add the package to your project with `stet add PATH_TO_THIS_FOLDER ui/chips`.

```stet
import ui/chips { Chip, Space }

fn measure_counter(count: Size) -> Size { 16 + 8 * "+{count}".size }

fn main() {
  tags = [
    Chip { full_width: 180, shortest_width: 60 },
    Chip { full_width: 90, shortest_width: 60 },
    Chip { full_width: 120, shortest_width: 60 },
    Chip { full_width: 70, shortest_width: 70, is_required: true },
  ]

  space = Space { width: 250, max_rows: 1, gap: 4 }
  layout = chips.layout(tags, space, measure_counter, field_width: 40) catch e {
    Console.print("Widen the window: {e}")
    return
  }

  for chip in layout.visible { Console.print("chip {chip.index}: {chip.slot}") }
  if layout.counter is some(counter) { Console.print("+{counter.count}: {counter.slot}") }
  if layout.field is some(field) { Console.print("field: {field}") }
  Console.print("hidden: {layout.hidden}")
}
```
```text
chip 0: Slot { row: 0, x: 0, width: 96 }
chip 3: Slot { row: 0, x: 100, width: 70 }
+2: Slot { row: 0, x: 174, width: 32 }
field: Slot { row: 0, x: 210, width: 40 }
hidden: [1, 2]
```

Widths are whole numbers from 0 up, in any unit. If yours have fractions, round them up or use a
smaller unit. `field_width` is the least that the field needs. Leave it out if there's no field.

| In the `Layout` | What it is |
|-|-|
| `visible` | Each visible chip's `index` in your list and its `slot`, in your order |
| `hidden` | The indexes of the hidden chips, in your order |
| `counter` | Its `count` and `slot`, right after the last chip, or none if nothing is hidden |
| `field` | A slot that runs to the end of the last row, or none if you didn't ask for one |
| `row_count` | How many rows were used |

A slot has a `row` that counts from 0, an `x` from the start of the row, and a `width`. If that's
less than a chip's full width, shorten its label to match.

## How it decides
1. **Wrap.** Chips keep their full width while there are rows to spare. One that's wider than a row
   is trimmed to the row.
2. **Trim.** The longest chips are trimmed first, and none below its `shortest_width`. A chip whose
   shortest width is over its full one keeps its full one.
3. **Hide.** Optional chips are hidden from the end, and then required ones, until the rest fit with
   the counter for that number. A chip that no row can hold goes first among its kind. The chips
   that stay get back any room that's left. A larger number may have a narrower counter, as "ten"
   is narrower than "three".

The call fails with `TooNarrow.for_field` if the field is wider than a row, and with
`TooNarrow.for_counter` if the counter can't fit however many chips are hidden.

The counter is measured at most once for each number, and not at all if every chip fits. Laying out
200,000 chips takes 15 to 55 ms (test/large.stet).

## What's proved
For all chips and spaces, and any counter whose width depends only on its number:
- Each chip is either visible or hidden, and both lists keep your order.
- There's a counter exactly when a chip is hidden, and it shows how many are.
- The counter has the width that you measured, and the field at least the width that you asked for.
  Both are inside the last row, after every chip, and the field runs to the row's end.
- Nothing overlaps, comes closer than the gap, sticks out of its row or goes below `max_rows`.
- No chip is wider than its full width, or trimmed below its shortest.
- If there's any way to show every chip in order, with the field and with trimming, then the call
  succeeds and there's no counter.
- If a required chip is hidden, so is every optional one.
- The call fails only if the field is wider than a row, or if the counter for all the chips doesn't
  fit in an empty row along with the field.
- The call ends and doesn't panic, provided that the same is true of your function.

## What's only tested
These are compared with a slow model that tries every way to break the rows (tests/model.tests):
- Which chips are hidden, and that hiding stops at the first number that fits.
- The longest chips are trimmed first, and no further than they need to be.
- Neighbors are exactly one gap apart, and no row is left empty.
