# glance
A Stet package that prints an array of any number of dimensions within a width and a height. It keeps the corners, elides the middles, lines up decimal points, and wraps wide slices into labeled panels. It can also show a part of an array, or the cells around one, which it points out. You give it a shape and a function that formats one cell, so the array can be stored in any way, or not at all.

Add it to your project with `stet add PATH/TO/THIS/FOLDER local/glance`.

```stet
import local/glance { Screen }

fn main() {
  view = glance.show([1000, 1000], Screen { width: 50, height: 6 }, index => {
    "{F64(index[0] * index[1]) / 8.0}"
  })

  Console.print("{view}")
  Console.print("{view.omitted}")
}
```
```text
     0        1       2  …        998         999
  0  0    0        0     …       0          0
  1  0    0.125    0.25  …     124.75     124.875
  ⋮  ⋮    ⋮        ⋮     ⋱       ⋮          ⋮
998  0  124.75   249.5   …  124500.5   124625.25
999  0  124.875  249.75  …  124625.25  124750.125
[Omission { axis: 0, start: 2, end: 998 }, Omission { axis: 1, start: 3, end: 998 }]
```

The last axis gives the columns, the one before it the rows, and any others the slices. Each can have labels:

```stet
import local/glance { Axis, Screen }

fn year(index: Int) -> Text { "{1900 + index}" }

fn main() {
  shape = [Axis.labeled_by(125, year), Axis.labeled(["Oslo", "Lyon"]), Axis.numbered(5)]
  view = glance.show_labeled(shape, Screen { width: 26, height: 17 }, index => {
    "{F64(index.sum()) / 4.0}"
  })

  for line in view.lines { Console.print(line) }
}
```
```text
[1900, :, :] panel 1 of 2
          0      1      2
Oslo   0      0.25   0.5
Lyon   0.25   0.5    0.75
[1900, :, :] panel 2 of 2
          3      4
Oslo   0.75   1
Lyon   1      1.25
⋮ 123 slices omitted
[2024, :, :] panel 1 of 2
          0      1      2
Oslo  31     31.25  31.5
Lyon  31.25  31.5   31.75
[2024, :, :] panel 2 of 2
          3      4
Oslo  31.75  32
Lyon  32     32.25
```

## Looking at a part
`show_part` and `show_labeled_part` take a choice for each axis:

| Choice | What's shown |
|-|-|
| `:all` | The axis, from both its ends. |
| `:range(start, end)` | The indexes from `start` up to but not including `end`, from both their ends. |
| `:fixed(index)` | That index, which stands in the title. The rows and columns are the last two axes that aren't fixed. |
| `:around(index)` | The axis, outward from that index. Around a column, the rows and slices grow first, and the neighbors stay side by side. Long labels are shortened if that gives fewer panels, unless the view is whole. |

```stet
import local/glance { Choice, Screen }

fn sum(index: [Int]) -> Text { "{index.sum()}" }

fn main() {
  (shape, screen) = ([1080, 1920, 3], Screen { width: 34, height: 7 })

  // One channel of an image, around one pixel.
  view = glance.show_part(shape, [:around(500), :around(200), :fixed(1)], screen, sum)
  Console.print("{view}")

  // The rows that it omitted above that pixel, in every channel.
  rows = view.omitted[0]
  above: List<Choice> = [:range(rows.start, rows.end), :fixed(200), :all]
  Console.print("{glance.show_part(shape, above, screen, sum)}")

  // There's no fourth channel.
  _ = glance.show_part(shape, [:all, :all, :fixed(3)], screen, sum) catch e { Console.print("{e}") }
}
```
```text
[:, :, 1]
     …  198  199  200  201  202  …
  ⋮  ⋱    ⋮    ⋮    ⋮    ⋮    ⋮  ⋱
499  …  698  699  700  701  702  …
500  …  699  700  701◄ 702  703  …
501  …  700  701  702  703  704  …
  ⋮  ⋱    ⋮    ⋮    ⋮    ⋮    ⋮  ⋱
[:, 200, :]
       0    1    2
  0  200  201  202
  1  201  202  203
  ⋮    ⋮    ⋮    ⋮
497  697  698  699
498  698  699  700
the choice for axis 2 reaches outside it
```

Every index and axis number is the whole array's, on the lines, in `view.omitted` and in the calls of your functions. What's outside a range or a fixed index is never asked for, marked or reported as omitted.

### The pointer
Your choices name a cell when every axis is looked around or fixed, and at least one is looked around. That cell has a `◄` directly after its text, as `701◄` has above, even if the view is whole. It takes the place of a space, so nothing moves. In a blank cell it stands where the decimal point would be:

```stet
import local/glance { Axis, Screen }

const readings: List<List<Text>> = [["1.5", "20"], ["2.125", ""]]

fn main() {
  shape = [Axis.labeled(["Oslo", "Lyon"]), Axis.labeled(["min", "max"])]
  screen = Screen { width: 30, height: 4 }
  for at in 0..2 {
    view = glance.show_labeled_part(shape, [:around(at), :around(at)], screen, index => {
      readings[index[0]][index[1]]
    })

    Console.print("{view}")
  }
}
```
```text
        min  max
Oslo  1.5◄    20
Lyon  2.125
        min  max
Oslo  1.5     20
Lyon  2.125     ◄
```

If your cell's text ends in the screen's last column, there's no room for the `◄`. A `►` then takes the place of the space directly before the text, as in `20  21 ►22`. Only a cell that's as wide as the screen has no pointer.

## Right-to-left text
A label or a cell that has a character of a right-to-left script, such as a Hebrew letter or an Arabic digit, gets a left-to-right mark (U+200E) directly before and after it. The marks take no room, and keep it from changing places with its neighbors. A shortened label's `…` is inside them, and a pointer is outside. Other text gets none.

This relies on the display following Unicode's rules for right-to-left text. One that reorders text in another way, or is set to lay out every line from the right, may still put numbers under the wrong labels.

## The demo
demo/main.stet shows four more arrays, and parts of two. Build it with `stet build demo/main.stet -o tmp/demo`, and run `tmp/demo`, or `tmp/demo 40 12` for another screen.

## The interface
| Name | What it is |
|-|-|
| `show(shape, screen, format)` | Returns a View of an array, given the size of each axis. `format` gets an index for each axis and returns plain text. It's called at most once for a cell, and may be called for one that then doesn't fit. If it fails, so does `show`. |
| `show_labeled(axes, screen, format)` | The same, with an Axis in place of each size. |
| `show_part(shape, choices, screen, format)` | Returns a View of a part, given a Choice for each axis. It fails with a BadChoice before any cell is formatted. |
| `show_labeled_part(axes, choices, screen, format)` | The same, with an Axis in place of each size. |
| `BadChoice` | `:wrong_count(given, axes)`, or for the first axis whose choice is bad, `:outside(axis)` or `:backwards(axis)`. `"{e}"` says it in words. |
| `Axis.numbered(size)` | An axis whose indexes are shown as numbers, from 0. |
| `Axis.labeled(labels)` | An axis with one index for each label. |
| `Axis.labeled_by(size, label)` | An axis whose labels come from a named function, such as `year` or `year_from(_, 1900)`. |
| `Screen { width, height }` | The room, in a terminal's columns and lines. Use `Int.max_value()` for no limit. |
| `view.lines` | The lines, without line endings. `"{view}"` joins them. |
| `view.omitted` | At most one range for each axis, or two for one that's looked around, from `start` up to but not including `end`. They're in the order of their axes, and then of their starts. A cell of the array, or of the part, is shown unless one of its indexes is in a range. |
| `view.is_whole` | Whether every cell of the array, or of the part, is shown. |

A negative size, width or height is a caller's mistake, and panics. NOTES.md has the rules for cramped screens and odd cells.

On a cramped screen, a long label keeps its start. If it would then look like another, it keeps its end, or becomes its index, as in `#12`. In judging that, every kind of space counts as a plain one, and characters that can't be seen are ignored, though labels are still shown as you gave them. Letters that merely resemble each other, such as Latin and Cyrillic `a`, count as different, so two shortened labels may differ only in those.

To keep an array whole, or else its corners, labels give way as far as they would on a narrower screen. Long labels are also shortened if a view that isn't whole would use half of your lines or fewer with them in full, and that shows more cells.

Lining up decimal points has two limits:
- A comma is never a decimal point, so `1,5` and `12,25` line up at their ends, and `1.200,5` at its dot.
- In a cell with two numbers, the first point that's written counts. So `12 ± 0.3` lines up the point of its error with that of the value in `12.5 ± 0.3`.

The time depends on the screen, and not on how long the axes are or where you look. A million by a million takes under 1 ms at 80 by 24, 13 ms at 300 by 100, and a second at 2,000 by 1,000. It does grow with the square of the number of dimensions, from 10 ms for a hundred to two seconds for a thousand, and takes two to four times that if they're all looked around. Where long labels leave a view half empty or in several panels, the screen is filled a second time. An array that would fit but for its labels is also tried on narrower screens, at a cost that grows with the width and the labels' length. With labels of 70 to 170 characters, that takes up to 5 ms at 80 by 24, and 30 ms at 300 by 100.

## What's proved and what's tested
**Proved of `show` and `show_labeled`,** for every shape and screen:
- The lines never exceed the width or the height, as `unicode.display_width` counts. This holds because every layout is measured, on every call, before it's accepted.
- An array that fits is shown whole. Failing that, its corners are shown if they fit. "Fits" here means in the package's own layout, with labels shortened for this screen and index numbers dropped where NOTES.md allows. It's only tested that this layout wastes no room, and that labels give way as far as on a smaller screen.
- Every cell outside the omitted ranges has its text somewhere on the lines, in full, apart from spaces at its end. If `format` put a control character in a cell, it's only tested that the rest of that cell is kept.
- The lines are drawn from those cells and no others. If no cell is shown of an array that has some, they're a lone `…`, or nothing on a screen with no room for that.
- Each omitted range holds some indexes of its axis, and `is_whole` says whether there are no such ranges. An array with no axes has no ranges, and its value is shown if `is_whole` says so.
- Each omitted range has its mark, `…` or `⋮`, somewhere on the lines, unless no cell is shown.

**Proved of `show_part` and `show_labeled_part`:**
- All of the above, with the chosen part in place of the array. On an axis that's looked around, that index takes the place of the corners.
- No cell outside the part is asked for. For labels, that's only tested.
- An index that's looked around is shown whenever any cell is. Only such an axis can have two omitted ranges, one on each side of the index.
- The cell that's chosen for the pointer is the one that your choices name. None is chosen only if they name none. Drawing the `◄` or `►` is only tested: that it appears at all, that it's beside that cell and no other, and that nothing else changes.
- Bad choices are refused before any cell is asked for, and the failure gives the wrong count or the first bad axis. The check of the choices accepts all good ones.

src/promises.stet and src/parts.stet have the exact words.

**Proved of single steps.** That these are put together rightly is only tested, beyond what's listed above:
- The shown slices are listed in order, with a mark and the right count for each run of omitted ones. A count may be left out from `Int.max_value()` up.
- Rows and columns are listed in order, with one gap exactly where each run of them is left out.
- A column has room for its label, and for each side of the decimal point of its cells in every slice. It's at least one wide. Finding the decimal point is only tested.
- Each column is in exactly one panel, and a panel ends only where the next column wouldn't fit.
- If a row and a column are found for the pointer, they're the named cell's, in its own slice.
- A cell's text has none of the control characters or marks of direction that `format` gave, and is unchanged if it gave none, apart from a pair of marks around right-to-left text. Telling which characters go right to left is only tested.

**Where the proofs stop:**
- They don't say where on the lines a cell or a mark is. An equal value or a longer number would count for a cell, and another gap's mark or a shortened label for a mark. It's only tested that each has a place of its own, and that a cell is under its own labels in every slice.
- Those about which cells are asked for cover the one helper that calls `format`. It's only tested that `format` gets no other calls.
- They're about calls that return, so they don't rule out a panic. Indexes and sums are checked at run time, and so is the fit of the final view. No test has made one of those checks fail.
- Those about cells take `format` to depend only on the index. They say nothing of one that changes a variable or uses a port.
- They're checked for the formatting functions that this project passes. If a claim of yours relies on them, `stet prove` checks them again for yours, which took about a minute the first time that we tried it.

**Only tested,** on examples, and on generated arrays of up to five dimensions and their parts. Those have numbered axes, and short, long, wide, similar, Hebrew and blank labels, and some with unseen characters. Their cells are decimals, integers, negative numbers, `NaN`, wide characters, Arabic digits, blanks, and numbers wider than half the screen.
- No further index would fit at either end of any axis, and labels give way in the order that NOTES.md gives. The lines are compared with those of a separate, plain drawing in tests/model.tests.
- The axes of a part take their turns in the order that NOTES.md gives, and no panel is opened around a column. A part that's whole looks just as it does with `:all` in place of each `:around`, apart from the pointer.
- The pointer is directly after the named cell's text, or directly before it at the screen's edge, and nowhere else. It moves and hides nothing, and is left out only if there's no room on either side. Without a named cell there's none.
- An array or a part that's whole on one screen is whole on every screen that's at least as wide and as tall. An array's corners that fit on one screen are shown on a wider one.
- Decimal points line up across slices, every number is under its own labels or indexes in the whole array, every mark is in its gap, and the counts in "98 slices omitted" and "panel 1 of 2" are right. The tests also read the output back to check these.
- A view that uses half of the lines or fewer has as many cells as if you had shortened its long labels yourself. Around a column, with an axis of rows, one that isn't whole has as few panels.
- Given enough lines, a cell that fits beside a label as short as `#9` is shown, however long the labels are. A mark never takes more room than the cells that it stands for.
- The decimal point is found in digits of other scripts, in grouped digits, and after a prefix such as `Rs.`.
- A shortened label is never cut in a word with a digit, and never has one beside its `…`. Shortening never makes two different labels of an axis look the same, in rows, columns or titles, even with odd spaces and unseen characters.
- No cell or label can start a new line or move the cursor.
- Unicode's rules for right-to-left text move no label or cell past another. The tests use a small version of those rules, and no real display.
- `format` is called at most once for a cell, only near the ends of the axes or ranges or an index that's looked around, and for no more than a screenful of cells for each axis and one more.
