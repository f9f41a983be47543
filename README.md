# glance
glance is a Stet package that prints an array of any size, and any number of dimensions, within the width and height of your screen. It keeps the corners, marks what it leaves out, lines up decimal points, and wraps wide slices into labeled panels. It can also show a part of an array, or the cells around one.

Add it to your project with `stet add PATH/TO/THIS/FOLDER local/glance`.

## Showing an array
Give `show` the array's shape, the screen's size, and a function that formats the cell at an index. That function is only asked for a few screenfuls of cells, so the array can be stored in any way, or not at all. You get back the lines, and the ranges of indexes that were omitted.

```stet
import local/glance { Screen }

fn main() {
  view = glance.show([1000, 1000], Screen { width: 50, height: 6 }, index => {
    "{F64(index[0] * index[1]) / 8.0}"
  })

  Console.print("{view}")
  Console.print("{view.omitted}")
}
```
```text
     0        1       2  …        998         999
  0  0    0        0     …       0          0
  1  0    0.125    0.25  …     124.75     124.875
  ⋮  ⋮    ⋮        ⋮     ⋱       ⋮          ⋮
998  0  124.75   249.5   …  124500.5   124625.25
999  0  124.875  249.75  …  124625.25  124750.125
[Omission { axis: 0, start: 2, end: 998 }, Omission { axis: 1, start: 3, end: 998 }]
```

The last axis gives the columns, and the one before it gives the rows. Any other axes split the array into slices, and each slice has a title.

## Labels
Give `show_labeled` an Axis in place of each size. An axis can have a list of labels, get them from a function, or just be numbered.

```stet
import local/glance { Axis, Screen }

fn year(index: Int) -> Text { "{1900 + index}" }

fn main() {
  shape = [Axis.labeled_by(125, year), Axis.labeled(["Oslo", "Lyon"]), Axis.numbered(5)]
  view = glance.show_labeled(shape, Screen { width: 26, height: 17 }, index => {
    "{F64(index.sum()) / 4.0}"
  })

  for line in view.lines { Console.print(line) }
}
```
```text
[1900, :, :] panel 1 of 2
          0      1      2
Oslo   0      0.25   0.5
Lyon   0.25   0.5    0.75
[1900, :, :] panel 2 of 2
          3      4
Oslo   0.75   1
Lyon   1      1.25
⋮ 123 slices omitted
[2024, :, :] panel 1 of 2
          0      1      2
Oslo  31     31.25  31.5
Lyon  31.25  31.5   31.75
[2024, :, :] panel 2 of 2
          3      4
Oslo  31.75  32
Lyon  32     32.25
```

### When labels are shortened
Labels give way before cells do. They're shortened in these cases:
- The whole array, its corners or even one cell wouldn't fit with them in full. To keep the array whole, or else its corners, they give way as far as they would on a narrower screen.
- A view that isn't whole would use half of your lines or fewer, and shorter labels show more cells.
- You look around a column of a matrix or a larger array, the view isn't whole, and shorter labels give fewer panels. That view wins even if it has fewer cells.

A shortened label keeps its start, as in `temperatur…`. If it would then look like another, it keeps its end, as in `…rature min`, or becomes its index, as in `#12`. In judging that, every kind of space counts as a plain one, and characters that can't be seen are ignored, though they're still printed.

### Right-to-left text
A label or a cell that has a character of a right-to-left script, such as a Hebrew letter or an Arabic digit, gets a left-to-right mark (U+200E) directly before and after it. The marks take no room, and keep it from changing places with its neighbors. A shortened label's `…` is inside them, and a pointer is outside. Other text gets none.

## Looking at a part
`show_part` and `show_labeled_part` take a choice for each axis:

| Choice | What's shown |
|-|-|
| `:all` | The axis is shown from both its ends. |
| `:range(start, end)` | The indexes from `start` up to but not including `end` are shown from both their ends. |
| `:fixed(index)` | Only that index is shown, and it stands in the title. The rows and columns are the last two axes that aren't fixed. |
| `:around(index)` | The axis is shown outward from that index. Around a column, the rows and slices grow first, and the neighbors stay side by side. |

```stet
import local/glance { Choice, Screen }

fn sum(index: [Int]) -> Text { "{index.sum()}" }

fn main() {
  (shape, screen) = ([1080, 1920, 3], Screen { width: 34, height: 7 })

  // One channel of an image, around one pixel.
  view = glance.show_part(shape, [:around(500), :around(200), :fixed(1)], screen, sum)
  Console.print("{view}")

  // The rows that it omitted above that pixel, in every channel.
  rows = view.omitted[0]
  above: List<Choice> = [:range(rows.start, rows.end), :fixed(200), :all]
  Console.print("{glance.show_part(shape, above, screen, sum)}")

  // There's no fourth channel.
  _ = glance.show_part(shape, [:all, :all, :fixed(3)], screen, sum) catch e { Console.print("{e}") }
}
```
```text
[:, :, 1]
     …  198  199  200  201  202  …
  ⋮  ⋱    ⋮    ⋮    ⋮    ⋮    ⋮  ⋱
499  …  698  699  700  701  702  …
500  …  699  700  701◄ 702  703  …
501  …  700  701  702  703  704  …
  ⋮  ⋱    ⋮    ⋮    ⋮    ⋮    ⋮  ⋱
[:, 200, :]
       0    1    2
  0  200  201  202
  1  201  202  203
  ⋮    ⋮    ⋮    ⋮
497  697  698  699
498  698  699  700
the choice for axis 2 reaches outside it
```

Every index and axis number is the whole array's, on the lines, in `view.omitted` and in the calls of your functions. What's outside a range or a fixed index is never asked for, marked or reported as omitted.

### The pointer
Your choices name a cell when every axis is looked around or fixed, and at least one is looked around. That cell has a `◄` directly after its text, as `701◄` has above, even if the view is whole. The pointer takes the place of a space, so nothing moves. In a blank cell it stands where the decimal point would be.

```stet
import local/glance { Axis, Screen }

const readings: List<List<Text>> = [["1.5", "20"], ["2.125", ""]]

fn main() {
  shape = [Axis.labeled(["Oslo", "Lyon"]), Axis.labeled(["min", "max"])]
  screen = Screen { width: 30, height: 4 }
  for at in 0..2 {
    view = glance.show_labeled_part(shape, [:around(at), :around(at)], screen, index => {
      readings[index[0]][index[1]]
    })

    Console.print("{view}")
  }
}
```
```text
        min  max
Oslo  1.5◄    20
Lyon  2.125
        min  max
Oslo  1.5     20
Lyon  2.125     ◄
```

If your cell's text ends in the screen's last column, there's no room for the `◄`. A `►` then takes the place of the space directly before the text, as in `20  21 ►22`. Only a cell that's as wide as the screen has no pointer.

## The demo
demo/main.stet shows four more arrays, and parts of two. Build it with `stet build demo/main.stet -o tmp/demo`, and run `tmp/demo`, or `tmp/demo 40 12` for another screen.

## The interface
| Name | What it is |
|-|-|
| `show(shape, screen, format)` | Returns a View of an array, given the size of each axis. `format` gets an index for each axis and returns plain text. It's called at most once for a cell, and may be called for one that then doesn't fit. If it fails, so does `show`. |
| `show_labeled(axes, screen, format)` | The same, with an Axis in place of each size. |
| `show_part(shape, choices, screen, format)` | Returns a View of a part, given a Choice for each axis. It fails with a BadChoice before any cell is formatted. |
| `show_labeled_part(axes, choices, screen, format)` | The same, with an Axis in place of each size. |
| `BadChoice` | `:wrong_count(given, axes)`, or for the first axis whose choice is bad, `:outside(axis)` or `:backwards(axis)`. `"{e}"` says it in words. |
| `Axis.numbered(size)` | An axis whose indexes are shown as numbers, from 0. |
| `Axis.labeled(labels)` | An axis with one index for each label. |
| `Axis.labeled_by(size, label)` | An axis whose labels come from a named function, such as `year` or `year_from(_, 1900)`. |
| `Screen { width, height }` | The room, in a terminal's columns and lines. Use `Int.max_value()` for no limit. |
| `view.lines` | The lines, without line endings. `"{view}"` joins them. |
| `view.omitted` | At most one range for each axis, or two for one that's looked around, from `start` up to but not including `end`. They're in the order of their axes, and then of their starts. A cell of the array, or of the part, is shown unless one of its indexes is in a range. |
| `view.is_whole` | Whether every cell of the array, or of the part, is shown. |

A negative size, width or height is a caller's mistake, and panics. NOTES.md has the finer rules for cramped screens and odd cells.

## Limits
### Lining up
- A comma is never a decimal point. So `1,5` and `12,25` line up at their ends, and `1.200,5` lines up at its dot.
- In a cell with two numbers, the first point that's written counts. So `12 ± 0.3` lines up the point of its error with that of the value in `12.5 ± 0.3`.
- Hexadecimal cells are ragged. `0a` and `3c` line up after their first digits, and `ff` at its end, so a column of them is three wide.

### Characters
- A control character in a cell or a label is shown as `�`, so color codes don't work there.
- A mark of direction that you put in a cell or a label is shown as `�` too. Some number formats put U+200E before a minus sign, and such a cell reads `�-1.5`.
- Right-to-left text stays in its place only on a display that follows Unicode's rules for it. One that reorders text in another way, or lays out every line from the right, may put numbers under the wrong labels.
- Letters that merely resemble each other, such as Latin and Cyrillic `a`, count as different. Two shortened labels may differ only in those.

### Wider screens
A view that isn't whole can lose the cell that you look around when the screen gets wider. Take 365 by 365 cells of `1.5`, with dates on both axes, on four lines. Around row 15 and column 15, width 21 shows the cell under the label `#15`, and width 28 shows it under its date. Widths 22 to 27 give a lone `…`.

### Time
The time usually depends on the screen, and not on how long the axes are or where you look. These figures are rough, and will differ on your machine.

| Array | 80 by 24 | 300 by 100 | 2,000 by 1,000 |
|-|-|-|-|
| A million by a million, numbered | under 1 ms | 10 ms | 1 to 3 s |
| A vector with labels of 167 characters | 13 ms for 100 cells | 0.9 s for 1,500 | 12 s for 15,000 |

- Long labels cost that much because an array that would fit but for its labels is tried on many narrower screens. Where they leave a view half empty or in several panels, the screen is also filled a second time.
- With no limit on the width, the time can depend on an axis's length. On one line, a labeled vector of a million has every cell formatted, which takes over 2 s, and then gives a lone `…`.
- The time grows with the square of the number of dimensions. A hundred take about 10 ms at 80 by 24, and a thousand take about 2 s at 300 by 100. Looking around all of them can take up to four times as long.

## What's proved and what's tested
### Proved
Stet's prover shows that these hold for every shape and screen. For a part, read "the part" in place of "the array".

- **The output keeps to your screen.** No line is too wide, as `unicode.display_width` counts, and there aren't too many lines. This is checked on every call, by measuring the lines before they're accepted.
- **An array that fits is shown whole.** Failing that, its corners are shown if they fit, with an index that you look around in place of its axis's ends. "Fits" means in the package's own layout, with labels giving way for this screen.
- **A cell that's shown is never cut short.** Every cell outside the omitted ranges has its full text somewhere on the lines, apart from spaces at its end. The lines are drawn from those cells and no others. For a cell with a character that becomes `�`, keeping the rest is only tested.
- **Every omission is marked.** Each omitted range has a `…` or a `⋮` somewhere on the lines, if any cell is shown. If an array has cells and none is shown, there's a lone `…`, or nothing on a screen with no room for that.
- **The omitted ranges are well formed.** Each holds some indexes of its axis, and only an axis that you look around can have two. `is_whole` says whether there are none, or for an array with no axes, whether its value is shown.
- **An index that you look around is shown** whenever any cell is.
- **The right cell is chosen for the pointer.** It's the one that your choices name, and none is chosen only if they name none.
- **No cell outside your part is asked for.**
- **Bad choices are refused before any cell is asked for.** The failure gives the wrong count or the first bad axis, and the check accepts all good choices.

src/promises.stet and src/parts.stet have the exact words. Some steps of the layout are proved by themselves too. For example, rows, columns and slices are listed in order with a gap for each omitted run, each column has room for its cells, and a panel ends only where the next column wouldn't fit.

### Where the proofs stop
- They don't say where on the lines a cell or a mark is. An equal value elsewhere would satisfy them.
- They're about calls that return, so they don't rule out a panic. Indexes and sums are checked at run time, and so is the fit of the final view. No test has made one of those checks fail.
- They take `format` to depend only on the index, and they watch the one helper that calls it. It's only tested that nothing else calls it.
- They're checked for the formatting functions that this project passes. If a claim of yours relies on them, `stet prove` checks them again for yours, which can take some minutes.

### Only tested
The tests use examples, and generated arrays of up to five dimensions with many kinds of label and cell. They compare the lines with those of a separate, plain drawing in tests/model.tests, and they read the lines back as a person would.

- **Everything is in its place.** Each number stands under its own labels, decimal points are found and lined up across slices, each mark is in its gap, and the counts in "98 slices omitted" and "panel 1 of 2" are right.
- **No room is wasted.** No further index would fit, and the axes take their turns as NOTES.md says. Around a column, no panel is opened.
- **Labels give way as described,** here and in NOTES.md. Shortening never cuts a word that has a digit, and never makes two different labels of an axis look the same.
- **A larger screen keeps what was whole.** An array's corners that fit on one screen are also shown on a wider one.
- **The pointer is drawn** beside the named cell and no other, and changes nothing else.
- **Odd text does no harm.** No cell or label can start a new line or move the cursor. Right-to-left text keeps its order under a small version of Unicode's rules, though no real display was tried.
- **Little is asked for.** `format` is called at most once for a cell, and for no more than a screenful of cells for each axis and one more. Cells and labels are only asked for within your part, near where it's shown from.
