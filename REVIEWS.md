# Reviews

## 2027-01-07, after the pointer was added
Two bugs, neither of which gives a wrong number. Screens are width by height.

### What was tried
All of it went through a caller that isn't committed.
- Over three million random views of arrays and parts, with up to five axes of up to `Int.max_value()` indexes. Half had labels and cells made of pieces of emoji, combining marks and control characters. None panicked, overflowed its screen or asked for a label outside its part. What was whole stayed whole on larger screens, and a whole view with "around" was that with "all", apart from the pointer.
- 330,000 views whose cells held their own indexes, read back by a separate script. Each cell outside the omitted ranges was there once, under its own row, column and title. The counts of omitted slices added up, and only the named cell had the pointer.
- Screens with no limit on one side, a million cells with one that's too wide, 28 axes of two, empty parts, and a range from the smallest Int to the largest.
- Times for long labels on up to ten axes, the demo on five screens, and README.md's four examples from another project, which print what it shows.

### Bug 1: long row labels part a cell from its neighbors on an ordinary screen
**Input.** At 80 by 24, where `n` is the labels' length:
```stet
rows = Axis.labeled(List.filled_by(1000, i => "{i.zero_pad(3)} {"x".repeat(n - 4)}"))
screen = Screen { width: 80, height: 24 }
glance.show_labeled_part([rows, Axis.numbered(50)], [:around(500), :around(20)], screen, _ => "12.5")
```
**The right answer** has the shown columns in one panel. README.md says that around a column "the neighbors stay side by side", and NOTES.md allows more panels only "on a very narrow screen". There's room: with `n` = 75, the labels are shortened, and one panel has 21 rows of columns 18 to 22.

**What it did.** With `n` = 69 or 71, column 19 is in one panel and column 20 in another. With `n` = 72 or 74, there are three panels, and two of them have no number at all. That leaves four cells on the screen, all of column 20. The first panel is this, with its labels abridged here:
```text
             …
          ⋮  ⋱
498 xxxxxxx  …
499 xxxxxxx  …
500 xxxxxxx  …
501 xxxxxxx  …
          ⋮  ⋱
```
NOTES.md's order for labels giving way leads to this view too, so a rule there has to change with the code.

### Bug 2: long labels take up to 20 times as long as README.md says
**Input.** A vector with the labels `"{"question ".repeat(18)}{i.zero_pad(5)}"`, which have 167 characters, and `1` in every cell.

**The right answer.** README.md says that labels of 70 to 170 characters take "up to 5 ms at 80 by 24, and 30 ms at 300 by 100".

**What it did,** in a build that shows a million by a million at 300 by 100 in 7 ms, where README.md says 13:

| Labels | Screen | Time |
|-|-|-|
| 100 | 80 by 24 | 11 ms |
| 300 | 300 by 100 | 220 ms |
| 1,500 | 300 by 100 | 640 ms |
| 15,000 | 2,000 by 1,000 | 8 s |

### For the owner to decide
These follow the rules in NOTES.md, but could hurt a user.
1. **The pointer can be missing on a roomy screen.** This is NOTES.md's open question, and it isn't only a matter of cramped screens. Take a vector of 100 whose cells are their indexes, around 22, at 80 by 24. It's whole, with ten lines to spare, and has no pointer. Nothing in the View says so. With `0.12345` in every cell, at 79 by 24, that happens for 8 of the 100 indexes.
2. **A wider screen can lose the cell that I look around.** Take 365 by 365 cells of `1.5`, with labels such as `2027-01-15` on both axes, around 15 and 15, on four lines. The cell is shown at widths 14 to 21 and from 28 on, but 22 to 27 give a lone `…`.
3. **Hexadecimal cells are ragged, and can cost an array its place.** `0a`, `ff` and `3c` line up at the end of their first digits, so a column of them is three wide. A 16 by 16 array of such bytes loses three columns at 72 by 17, where one of `10`s is whole. README.md says that lining up has just two limits, and this is neither.
4. **A direction mark is shown as `�`.** Number formats for Hebrew and Arabic put U+200E before a minus sign, so such a cell reads `�-1.5`. NOTES.md only says this of control characters.

Decimal commas, the corners of five long axes, and a lone `…` when the first and last cells are too wide are as NOTES.md says, and the owner has already chosen to keep them.

## 2027-01-07, a second look at the same code
One more bug. No code has changed since the review above, so its bugs and questions are still open.

### What was tried
This looked mostly at labels, through a caller that isn't committed.
- 330,000 random views of arrays and parts, with two to four axes of similar labels, which a separate script read back from the rows, columns and titles. Labels were shortened in 140,000 of them. Each was its own label's start, end or index, the same in every panel and slice. None was cut in a word with a digit, or was spelled like another.
- Labels that differ only in characters that can't be seen, and labels in Hebrew.
- 129,000 code points, each in seven places near a cell's decimal point. None panicked.
- Times and calls of `format` for 120,000 random views with up to seven axes, on screens from 80 by 24 to 200 by 1,000, and with up to 20,000 cells where one side had no limit. All took under 0.3 s, and kept to README.md's bound on calls. A list of four million labels costs no more than one of a thousand.
- A `format` that fails, keeps a count, reads a file or calls glance itself.

### Bug: an unseen character lets shortening make two labels look the same
**Input.** Two survey questions, of which one has a no-break space, as text pasted from a web page often does:
```stet
rows = Axis.labeled([
  "How\u{a0}satisfied were you with the service at the front desk",
  "How satisfied were you with the service at the restaurant",
])
shape = [rows, Axis.labeled(["mean", "median"])]
glance.show_labeled(shape, Screen { width: 50, height: 24 }, _ => "1.5")
```
**The right answer** lets me tell the rows apart. NOTES.md's rule 8 and README.md say that shortening never makes two different labels of an axis look the same. With a plain space, it's this:
```text
                          mean  median
…rvice at the front desk   1.5     1.5
…rvice at the restaurant   1.5     1.5
```
**What it did.** Nothing on the screen says which number is whose:
```text
                         mean  median
How satisfied were you…   1.5     1.5
How satisfied were you…   1.5     1.5
```
A zero-width space (U+200B) does the same, and so does a byte order mark (U+FEFF) before the first label. It happens in titles and columns too: at 24 by 2, a vector labeled `"\u{feff}temperature min"` and `"temperature max"` has `temperatur…` over both cells.

### For the owner to decide
1. **Row labels in Hebrew can put numbers under the wrong columns.** Take the rows `חיפה` and `אילת`, the columns `min` and `max`, and the cells 11, 29, 15 and 40. The lines have them in the right order. But a display that follows Unicode's rules for right-to-left text turns each row around, and leaves the line of column labels as it is. FriBidi, on left-to-right lines, gives the order below, with `X` for each Hebrew letter. I didn't try a real terminal. A label can't prevent this with a direction mark, since that's shown as `�`.
   ```text
         min  max
   29   11   XXXX
   40   15   XXXX
   ```
2. **Two long labels can leave most of the screen empty.** Take 1,000 rows labeled `row 0` and so on, and three columns of `1.5`, at 80 by 24. If rows 1 and 998 have labels of 76 characters, only rows 0 and 999 are shown, on 4 lines. If row 0 has such a label too, they're all shortened, and 22 rows are shown. Around row 500, long labels on 499 and 501 leave it with no neighbors. NOTES.md says that an end stops at a very wide label, but it isn't rare: with one label in five at about 120 characters, 40% of random tables used half the lines or fewer.
3. **With no limit on the width, a lone `…` can cost the whole array.** A labeled vector of ten million, on one line, has no room for its labels. Every cell is formatted before the `…` comes back, which took over 20 s and 3 GB. A tenth as many took 2 s, though README.md says that the time doesn't depend on how long the axes are.
