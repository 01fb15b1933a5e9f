# chips
This package fits chips, which are the small labels in a recipient field or a filter bar, into a
limited number of rows. It trims the longest chips before it hides any, and it leaves room for a
counter of the hidden ones and for a typing field. You do the measuring and the drawing, and it says
where everything goes.

    ┌────────────────────────────────┐    ┌───────────────────────┐
    │[Ada Lovela…] [Bo] [Maximilian…]│    │[Ada Lo…] [Bo] [Maxim…]│
    │[Grace H…] [Li Na] [Legal] _____│    │[Legal] +2 more _______│
    └────────────────────────────────┘    └───────────────────────┘

Those pictures come from demo/main.stet, which is a whole program that you can start from. To see
them, run `stet run demo/main.stet` in this folder.

## Using it
Only Stet programs can import the package, since it exports nothing to other languages. Add it to
your project with `stet add PATH_TO_THIS_FOLDER ui/chips`, and then call `chips.layout`, which is
its one function. Each example here is a whole program, followed by what it prints. To try one, save
it as your project's src/main.stet and run `stet run src/main.stet`.

```stet
import ui/chips { Chip, Space }

fn measure_counter(count: Size) -> Size { 16 + 8 * "+{count}".size }

fn main() {
  tags = [
    Chip { full_width: 180, shortest_width: 60 },
    Chip { full_width: 90, shortest_width: 60 },
    Chip { full_width: 120, shortest_width: 60 },
    Chip { full_width: 70, shortest_width: 70, is_required: true },
  ]

  space = Space { width: 250, max_rows: 1, gap: 4 }
  layout = chips.layout(tags, space, measure_counter, field_width: 40) catch e {
    Console.print("Widen the window: {e}")
    return
  }

  for chip in layout.visible { Console.print("chip {chip.index}: {chip.slot}") }
  if layout.counter is some(counter) { Console.print("+{counter.count}: {counter.slot}") }
  if layout.field is some(field) { Console.print("field: {field}") }
  Console.print("hidden: {layout.hidden}")
}
```
```text
chip 0: Slot { row: 0, x: 0, width: 96 }
chip 3: Slot { row: 0, x: 100, width: 70 }
+2: Slot { row: 0, x: 174, width: 32 }
field: Slot { row: 0, x: 210, width: 40 }
hidden: [1, 2]
```

Widths are whole numbers from 0 up, in any unit. If yours have fractions, round them up or use a
smaller unit. `field_width` is the least that the field needs. Leave it out if there's no field.

| In the `Layout` | What it is |
|-|-|
| `visible` | Each visible chip's `index` in your list and its `slot`, in your order |
| `hidden` | The indexes of the hidden chips, in your order |
| `counter` | Its `count` and `slot`, right after the last chip, or none if nothing is hidden |
| `field` | A slot that runs to the end of the last row, or none if you didn't ask for one |
| `row_count` | How many rows were used |
| `start` | The start that was used, to pass in next time |

A slot has a `row` that counts from 0, an `x` from the start of the row, and a `width`. If that's
less than a chip's full width, shorten its label to match.

## Scrolling, and the chip in use
`start` is where the view begins, and `focus` is the chip that the keyboard is on. Both are
positions in your list, counted from 0, and you can leave out either.

- **While someone types,** pass the size of your list as the start, and no focus. That shows the
  newest chips. To keep the newest one readable too, give it the focus.
- **For the arrow keys,** move the focus, and pass back the last layout's `start`. The view then
  moves only when it has to.

```stet
import ui/chips { Chip, Space }

fn measure_counter(count: Size) -> Size { 16 + 8 * "+{count}".size }

// Draws the chips, and returns the start to pass in next time.
fn draw(tags: [Chip], start: Size, focus: Size?) -> Size {
  space = Space { width: 400, max_rows: 1, gap: 4 }
  layout = chips.layout(tags, space, measure_counter, field_width: 40, start: start, focus: focus)
  widths = layout.visible.map(chip => "{chip.index} ({chip.slot.width})")
  Console.print("start {layout.start}: {widths.join(", ")}")
  layout.start
}

fn main() {
  tags = List.filled(8, Chip { full_width: 180, shortest_width: 60 })

  // Someone has just typed the eighth address.
  var start = draw(tags, tags.size, none)

  // They press the left arrow five times.
  for focus in reverse 3..tags.size { start = draw(tags, start, focus) }
}
```
```text
start 8: 3 (61), 4 (61), 5 (61), 6 (61), 7 (60)
start 8: 5 (66), 6 (66), 7 (180)
start 8: 5 (66), 6 (180), 7 (66)
start 8: 5 (180), 6 (66), 7 (66)
start 4: 4 (180), 5 (66), 6 (66)
start 3: 3 (180), 4 (66), 5 (66)
```

The focus doesn't make an optional chip required. So if required chips fill the rows, or use up
your limit, it can be on a chip that's hidden, which you can tell from `hidden`. But if all your
required chips show with no focus, they all show with any focus.

## Fewer chips, and wider
A crowded field squeezes in as many chips as it can. To show fewer, give a `limit`, which is a whole
number from 1 up. No more chips than that show beside the counter, and they get the room that's
freed.

```stet
import ui/chips { Chip, Limit, Space }

fn measure_counter(count: Size) -> Size { 16 + 8 * "+{count}".size }

fn draw(tags: [Chip], limit: Limit?) {
  space = Space { width: 520, max_rows: 2, gap: 4 }
  layout = chips.layout(tags, space, measure_counter, field_width: 40, limit: limit)
  Console.print("{layout.visible.map(chip => chip.slot.width)} +{layout.hidden.size}")
}

fn main() {
  tags = List.filled(20, Chip { full_width: 180, shortest_width: 80 })
  draw(tags, none)
  draw(tags, 5)
}
```
```text
[84, 84, 83, 83, 83, 83, 85, 85, 85, 85, 84] +9
[171, 171, 170, 180, 180] +15
```

- **If all your chips fit without a counter, they all show, whatever the limit,** even if that takes
  trimming. So eleven of these chips would all show, and twelve would show as five and "+7".
- Required chips and the focused one count towards the limit like any others. The start moves if the
  limit would hide the focused chip.
- If that many don't fit with their counter, fewer show. If the counter can't fit with that many or
  any fewer, the call fails.

## How it decides
1. **Wrap.** Chips keep their full width while there are rows to spare. One that's wider than a row
   is trimmed to the row.
2. **Trim.** The longest chips are trimmed first, and none below its `shortest_width`. That holds
   across rows: a long chip stays whole only if trimming it wouldn't help a shorter one. A chip
   whose shortest width is over its full one keeps its full one.
3. **Hide.** Optional chips are hidden, and then required ones, until the rest are within your limit
   and fit with the counter for that number. A chip that no row can hold goes first among its kind.
   If there's only one row, next go the chips that wouldn't fit in it even alone, beside the field
   and the counter for all the others. In each of these groups, the chips before the start go from
   the first on, and then the others from the end. The chips that stay get back any room that's
   left. A larger number may have a narrower counter, as "ten" is narrower than "three".
4. **Widen the focus.** The focused chip is trimmed last: it takes what it could with the others at
   their shortest. More chips are hidden, in the same order, until it has its best width, which is
   the most that such hiding can give it with the start at it. But that never brings a counter where
   all the chips would fit, or hides a required chip where they would all show from the same start.
   A focus is ignored if it names no chip, or if that chip would be hidden even with the start at
   it.
5. **Move the start.** If the focused chip can't show at its best width from your start, the start
   moves towards it, to the first position from which it can. If every required chip shows from your
   start with no focus, it passes over positions that would hide one. If that leaves none, up to and
   including the focus's own, the start stays. The focused chip then takes the most width that it
   can have from there with every required chip showing, and as few optional chips are hidden as
   give it that.

Steps 4 and 5 choose among the layouts that keep to your limit.

The call fails with `TooNarrow.for_field` if the field is wider than a row, and with
`TooNarrow.for_counter` if the counter can't fit however many chips are hidden in that order, with
no more than your limit left.

The counter is measured at most once for each number, and not at all if every chip fits. With a
focus, it's measured for every number that it could show if each chip were as narrow as the
narrowest, apart from those that your limit rules out.

## How long it takes
The times here are examples from one machine, and not bounds. Laying out twenty chips took a few
microseconds. With 200,000 chips in three rows, a layout took about 30 ms, and so did a jump of the
focus from one end to the other.

Three kinds of input are slow. Each of these examples has 200,000 chips.
- **Trimming thousands of visible chips in a fine unit is slow, even in one row.** It makes a pass
  over them for each width that they end up at. A row that held 20,000 took about 0.1 s in whole
  pixels, and 8 s in 64ths of a pixel.
- **A focus among very many chips that can shrink to nothing is slow.** Nearly any number of them
  could show, so the counter is measured for all those numbers. In three rows with no gap, in 64ths
  of a pixel, one such call took 5 s.
- **Trying every start across hundreds of rows is slow.** The search usually skips most starts, but
  it can't where the chips only just fail to fit from each. That took about 0.15 s in three rows,
  and 11 s in 300.

## What's proved
The compiler proves these rules when you run `stet prove --thorough`. They're the claims on `layout`
in chips.stet and proved.stet. They hold for all chips and spaces, with any start, focus and limit,
and for any counter whose width depends only on its number. They assume that Stet's standard library
does what it says.

Several rules compare the answer with other possible layouts, or say what "could" show. A layout
with more chips beside the counter than your limit doesn't count as possible.

**Positions**
- Each chip is either visible or hidden, and both lists keep your order.
- There's a counter exactly when a chip is hidden, and it shows how many are.
- The counter has the width that you measured, and the field at least the width that you asked for.
  Both are inside the last row, after every chip, and the field runs to the row's end.
- Nothing overlaps, sticks out of its row or goes below `max_rows`.
- Each row starts at its edge, neighbors are exactly one gap apart, and no row is empty.

**Hiding**
- If there's any way to show every chip in order, with the field and with trimming, then the call
  succeeds and there's no counter, whatever the limit.
- If there's a counter, no more chips show than your limit.
- Chips are hidden in the order given above, for the start that's returned. So if a required chip is
  hidden, so is every optional one.
- No more chips are hidden than that order needs, however the rest are wrapped and trimmed, except
  to give the focused chip its width.
- No required chip is hidden if they could all show in that order, or in the order for the start
  that you gave.
- If some chip could show alone, then the call succeeds and shows at least one chip. Where there are
  required chips, only those count.

Hiding in another order, or from another start, might show more chips, even required ones. And if
your start hides a required chip anyway, a focus can hide others that were showing.

**Trimming**
- No chip is wider than its full width, or trimmed below its shortest.
- A row that has a trimmed chip has no room to spare, and a field there gets just what it asked for.

The focused chip takes its width first. These rules say how the others share what's left.
- However the rows were broken, no chip could be made wider without trimming another to that chip's
  present width or less.
- If the visible chips could be laid out with none trimmed below some width, then none is. So if
  they could all be whole, they are.
- A chip that's wider than a trimmed one in its row is at its shortest, or else comes first and has
  just one unit more. That's where the units go that can't be shared evenly.

**The focus and the start**
- If every required chip shows with no focus, then with any focus, and nothing else changed, the
  call succeeds and they all show.
- If the focused chip could show with the start at it, then the call succeeds and shows it. No
  layout with the same visible chips makes it wider.
- If there's a counter, the focused chip is as wide as in any layout that has the start at it and
  hides no required chip.
- The start comes back as you gave it, or else has moved towards a focused chip that shows, and not
  past it. It stays if that chip could show as wide from there with no required chip hidden.
- If you pass back a layout's `start`, and change nothing else, you get the same layout.

**Failing**
- The call fails with `for_field` exactly when the field is wider than a row.
- It fails with `for_counter` only if no number of chips, hidden in the order for your start, gives
  a layout within your limit. So a call that succeeds with no limit can fail with one.
- The call ends and doesn't panic, provided that the same is true of your function.

## What's only tested
These rules aren't proved. `stet test --thorough --scripts` checks them on random cases of up to
twelve chips, against a slow model in tests/model.tests that works out every slot. With no start or
focus, it also tries every mix of three chips from a small set.
- A start that moves stops at the first position that gives the focused chip its best width, and
  that shows every required chip if your start did.
- The start stays short of the best width only if there's no such position, and the focused chip
  then gets the most that it can have with every required chip showing.
- Where required chips are hidden anyway, the focused chip still gets its best width, and the start
  stays if it can.
- No chip is hidden to give the focused one more than its best width.
- A focus whose chip would be hidden even with the start at it changes nothing.
- A limit changes nothing if all the chips fit, or if there's no focus and no more than that many
  would show anyway.
- Each row takes as many chips as fit at their final widths.
- Where chips in different rows tie, the earlier one gets the room.
- While there are rows to spare, only a chip that's wider than a row is trimmed.
- The counter is measured once at most for each number, only for numbers from 1 to the number of
  chips, never for one that the limit rules out, and not at all if every chip fits.

The same command runs the worked examples in chips.tests, and test/large.stet. That lays out 200,000
chips, and checks how many show, the counter's number and where the start ends up. No test checks
how long a call takes.

## Reading the code
Begin with `layout` in chips.stet, whose body is an outline of the rest.

| File | What it does |
|-|-|
| chips.stet | It has the public types, and `layout` with its claims. |
| definitions.stet | It defines the terms that those claims use. |
| scene.stet | It measures counters in advance, and gathers what the search works with. |
| focus.stet | It finds the focused chip's width, and the start that allows it. |
| skipping.stet | It skips the starts that can't give that width. |
| hiding.stet | It orders the chips for hiding, and finds how few have to go. |
| arranging.stet | It lays out a given number of chips, with the counter and the field. |
| rows.stet | It wraps items into rows, and trims them. |
| proved.stet | It has the claims that compare two calls. Helpers for the proofs are in proofs/. |
