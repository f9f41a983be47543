# Notes

## Open questions about the spec
None.

## Rules that must always hold
1. The output is never wider or taller than my screen.
2. If my array fits, I see all of it.
3. If it doesn't, I see its corners, and as much from both ends as there's room for.
4. Every slice shows the same rows and columns, with their decimal points lined up.
5. Nothing is left out without a mark in its place, and the omitted ranges say exactly what's missing.
6. A number is never cut short, and never stands under another's labels.
7. However long my axes are, a glance costs only a few screenfuls of cells.
8. Shortening never makes two different labels of an axis look the same on my screen.
9. If my array is whole on one screen, it's whole on every screen that's at least as wide and as tall.

## Other rules
- The axes take turns: each round adds one index at both ends of each, starting with the columns. An end stops at the first index that doesn't fit, such as one with a very wide number or label, and the others go on. It goes on again if a later index leaves room for it.
- Columns take their turns even when that opens another panel, so a large matrix may be both wrapped and elided.
- An array "fits" when all its cells fit in the layout that README.md shows, with panels, and with labels giving way as below. Labels that the caller gave, and slices' titles, count as part of the array.
- On one screen, labels give way in this order: long ones are shortened, then the rows' index numbers are dropped, and then the columns'. Columns with no line of labels are never wrapped.
- The view starts from the first of these that fits, and from 3 on, rows and columns are then added within the real screen. Panels and titles always use the real width.
  1. The whole array.
  2. The whole array, if it's whole on a narrower screen of the same height, with labels as on the widest such screen.
  3. The corners.
  4. The corners, if a narrower screen of the same height has room for them, with labels as on the widest such screen.
  5. The first cell, and else the last. The far end of each axis is added if it can be, columns first.
  6. A lone `…`, with every index reported as omitted.
- The corners of 4 can grow to be the whole array, as five dates do at 23 by 2, and that counts for 2. It stays whole on taller screens too, with the shorter screen's labels if no narrower one shows it whole. Only there do labels give way further than on a narrower screen of the same height.
- On a screen with no room even for a mark, there are no lines, and the omitted ranges cover the array.
- A label is shortened to about half the screen's width, and ends in `…`. A row's is shortened further if a column wouldn't fit beside it. It's never cut in or just after a word that has a digit. If that leaves nothing, it becomes its index, as in `#12`, unless that's no narrower.
- If shown labels of one axis with different texts then look the same, each shortened one keeps its end in place of its start, by the mirror of that rule, as in `…rature min`. Any that still look like a different one become their indexes, until none do, even a label that was given as `#12`. Labels with the same text are no reason for a change, and nor are those of omitted indexes.
- Labels look the same if they differ only in the spaces around them, or in how an accent is encoded. Those that look the same when they're all shown in full are left as they are.
- A cell's decimal point is its first `.` beside a digit of any script, unless it follows a letter, as in `Rs.12`. Without one, it's after the first run of digits, or at the end of a word such as `NaN`. A run goes on past a comma, and past a space, an apostrophe or `_` that has just three digits after it. So a comma is never a decimal point, and in a cell with two numbers the first point that's written counts.
- A mark takes no more room than the cells that it stands for. `⋮` is under the point in a column of cells such as `.5`, and is left out of the rows' labels if they're all blank.
- A blank cell still takes a column, even at the end of a line, where its spaces aren't written.
- Control characters in a cell or a label are shown as `�`, so color codes don't work there.
- A run of omitted slices has one mark, even if it spans several axes. Its count, and a title's "panel 1 of 2", are left out if they don't fit on the line. So is a count that's too large for an Int.
- A title that's too wide continues on the next line.
- A vector is one row, wrapped into panels. An array with no axes is its single value.
- An array with an axis of size 0 is shown as `empty array of shape [3, 0]`, or on a narrow screen as `[]` or `∅`. It counts as whole.
