# Notes

## Rules that must always hold
1. The output is never wider or taller than my screen.
2. If my array fits, I see all of it, and so I do on every screen that's at least as wide and as tall.
3. If it doesn't, I see its corners, and as much from both ends as there's room for. On an axis that I look around, I see outward from my index instead, and that index is shown whenever any cell is.
4. Every slice shows the same rows and columns, with their decimal points lined up.
5. Nothing of my part is left out without a mark in its place, and the omitted ranges say exactly what's missing.
6. A number is never cut short, and stands under its own labels, or its own indexes in the whole array.
7. However long my axes are, I'm asked for only a few screenfuls of cells, and never for a cell or a label outside my part.
8. Shortening never makes two different labels of an axis look the same on my screen, whatever unseen characters they have.
9. Whatever the script, a display that follows Unicode's rules keeps my labels and cells in their order.
10. A named cell that's shown has exactly one pointer, unless there's no room on either side. No other cell has one, and the pointer changes nothing else in my view.

When I choose a part, these rules and the ones below hold of the part as if it were the array.

## Choosing the view
- An array "fits" when all its cells fit in the layout that README.md shows, with panels, and with labels giving way as below. Labels that I gave, and slices' titles, count as part of the array.
- The view starts from the first of these that fits, and from 3 on, rows and columns are then added within the real screen. Panels and titles always use the real width.
  1. The whole array.
  2. The whole array, if it's whole on a narrower screen of the same height, with labels as on the widest such screen.
  3. The corners.
  4. The corners, if a narrower screen of the same height has room for them, with labels as on the widest such screen.
  5. The first cell, and else the last. The far end of each axis is added if it can be, columns first.
  6. A lone `…`, or no lines if there's no room for that. Every index of the part is reported as omitted, on the fixed axes too.
- The corners of 4 can grow to be the whole array, as five dates do at 23 by 2, and that counts for 2. It stays whole on taller screens too, with the shorter screen's labels if no narrower one shows it whole.
- The axes take turns: each round adds one index at both ends of each, starting with the columns. An end stops at the first index that doesn't fit, such as one with a very wide number or label, and the others go on. It goes on again if a later index leaves room for it.
- Columns take their turns even when that opens another panel, so a large matrix may be both wrapped and elided.

## Labels
- On one screen, labels give way in this order: long ones are shortened, then the rows' index numbers are dropped, and then the columns'. A range that starts after 0 keeps its index numbers, and so does an axis that I look around, unless the view is whole. Columns with no line of labels are never wrapped.
- To see whether shorter labels give more cells or fewer panels, as README.md describes, a view with its labels in full is grown again from the same start. Long labels are then shortened on every axis, and index numbers stay. If the start no longer fits, the labels stay in full. Titles and blank lines count among the lines that a view uses.
- A label is shortened to about half the screen's width, in a title too. A row's is shortened further if a column wouldn't fit beside it. It's never cut in or just after a word that has a digit. If that leaves nothing, it becomes its index, unless that's no narrower.
- If shown labels of one axis with different texts then look the same, each shortened one keeps its end, by the mirror of that rule. Any that still look like a different one become their indexes, until none do, even a label that was given as `#12`. Labels with the same text are no reason for a change, and nor are those of omitted indexes, or those that look the same when they're all shown in full.
- Labels also look the same if they differ only in the spaces around them, or in how an accent is encoded. A blank Braille pattern counts as a space, and what Unicode calls a format character or ignorable by default counts as unseen.
- A character is of a right-to-left script if it's in a block that Unicode keeps for those, so their punctuation and vowel signs count too. Only what's shown of a label counts, so one that's shortened to `#12` has no marks.

## Cells, marks and titles
- A cell's decimal point is its first `.` beside a digit of any script, unless it follows a letter, as in `Rs.12`. Without one, it's after the first run of digits, or at the end of a word such as `NaN`. A run goes on past a comma, and past a space, an apostrophe or `_` that has just three digits after it.
- A blank cell still takes a column, even at the end of a line, where its spaces aren't written.
- Spaces at either end of my cell's text are part of it, so the pointer is outside them. In a blank cell, a `►` stands just before where the decimal point would be.
- A mark takes no more room than the cells that it stands for. `⋮` is under the point in a column of cells such as `.5`, and is left out of the rows' labels if they're all blank.
- A run of omitted slices has one mark, even if it spans several axes. Its count, and a title's "panel 1 of 2", are left out if they don't fit on the line. So is a count that's too large for an Int.
- A title that's too wide continues on the next line.
- A vector is one row, wrapped into panels. An array with no axes is its single value. A single value with fixed indexes has a title, and so needs two lines.
- An array with an axis of size 0 is shown as `empty array of shape [3, 0]`, or on a narrow screen as `[]`, `∅` or no lines. It counts as whole. A part with an empty range is shown in the same way, with its own shape, less its fixed axes.

## Parts
- Slices outside a range or a fixed index aren't counted among the omitted ones.
- If the part would be whole with "all" in place of each "around", I get exactly that view, apart from the pointer. Otherwise the view starts from my indexes, with the corners of the other axes, or else their first indexes, or else their last. Labels then give way for this screen alone.
- After a start from the first or last indexes, the far ends of those axes are added if they can be, before any neighbor of my index is.
- On its turn, an axis that I look around gets one index before those shown, and then one after. A side stops at the axis's edge or where the next index doesn't fit, and the other goes on.
- Columns that I look around stay side by side only if there's an axis of rows. The other axes then grow as far as they can first, and no index of any axis is added that would give a slice another panel. The start may already have more than one, on a screen that's narrow for its cells and labels.
- The wrong number of choices is refused before any of them is looked at. A range that both ends before it starts and reaches outside its axis is refused as reaching outside. An empty range may be anywhere from 0 to the axis's size.
