# Notes

## Open questions about the spec
- **What if the screen has no room even for a mark?** On a screen with no width or no height, "never exceeds" wins over "every omission is marked". No lines are returned, and the omitted ranges cover the array.

## Rules that must always hold
1. The output is never wider or taller than my screen.
2. If my array fits, I see all of it.
3. If it doesn't, I see its corners, and as much from both ends as there's room for.
4. Every slice shows the same rows and columns, with their decimal points lined up.
5. Nothing is left out without a mark in its place, and the omitted ranges say exactly what's missing.
6. A number is never cut short, and always stands under its own labels.
7. A glance at a huge array costs no more than a glance at a screenful.
