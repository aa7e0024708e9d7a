# Notes

## Open questions about the spec
- **Should an old stage that I've edited be kept?** It's removed if it still begins with the program's mark, since the mark only says who drew it. A checksum in the mark would tell that it has changed.

## Rules that must always hold
1. Pressing, stretching or squeezing a cane never changes a color's share of its cross section.
2. Every unit of clay that I start with ends up in the cane, the scrap or the leftovers.
3. If I start with the lengths that I'm told, I never run short, even after trimming the ruined ends.
4. A detail that gets too thin is always reported, once, at the first step that makes it so.
5. No piece of cane is used twice.
6. The pictures show the same cane that the amounts are for.
7. What I take from the shelf equals, exactly, the steps' weights plus the mixes' spare.
8. Unless I'm warned, I can weigh out every mix and step as printed without running out, and every batch has exactly its proportions.
9. `keep most` never needs more than I have, and no longer cane is possible.
10. Every weight that I'm told to weigh out is one that my scale can show.
11. A recipe with no `scale` line gives just what it did before `scale` was added to the language, except where rules 12 to 14 call for something else.
12. Clearing away old stages never removes a file that the program didn't draw.
13. Turning a piece and pressing it round gives the same pattern in either order, within a degree.
14. I'm asked for the same clay whichever piece of a cut I use first, and whatever numbers I write a mix's proportions in.

## Other rules
- A unit of clay is one cubic millimeter, so that rounding to whole units never shows in a pattern.
- Only stretching ruins the ends, and by the same length however wide the cane is, so a stretch can start from a disc. Pressing keeps a cane's area, and so its length. It can put kinks in straight stripes.
- If a piece, once turned, and the shape that it's pressed or squeezed into are symmetric about the same line, clay on that line stays on it.
- A rod or a wrap is a detail, and it's too thin when its thinnest copy is thinner than the recipe's `finest`. A wrap is judged at its thinnest spot, however short that is. A rod is judged as a whole, and its tips count against it.
- A wrap's thickness is the least distance between its inner and outer edges. A rod's or a blend's is the short side of a rectangle with its area and perimeter, or its diameter if it's more compact than that, but never more than the largest circle that's found to fit inside it. Both are rounded to 0.001 mm, with halves going down, and a detail of exactly `finest` survives.
- Packing, and the bands within a blend, aren't details. A wrap is one even if it lies against its own color.
- A detail that's too thin stays in the pictures and the amounts. It's reported even if a later step thickens it.
- A spare piece is as long as the shortest piece that's used from the same cut.
- A cut's units are shared out from its shortest piece to its longest, each to the nearest unit, and the spare gets the rest. Pieces of one length go in the recipe's order, so swapping those can still move an odd unit among the cane, the scrap and the leftovers.
- A cane that never goes into the one that's kept is a mistake, since it has no length to work back from. So are a stretch that doesn't narrow a cane, and a bundle of one piece.
- A circle is drawn with 96 sides, so a round rod's amount is 0.04% generous. Each amount is rounded up to a whole unit, and the size of its ball or sheet up to 0.1 mm.
- A name is a letter of any alphabet, and then letters, digits, `-` and `_`. Combining marks are refused.
- Weights are printed only if the recipe has a `density`, `scale`, `have` or `mix` line. Each color that a step adds is weighed once: its units there, times the density, over 1,000, rounded up to a multiple of the `scale`, or of 0.01 g without one. A color's need is the sum of its weights in all steps and mixes.
- A `scale` is from 0.01 g to 10 g, and the shelf's heading names it. Weights keep two decimals. What I have isn't rounded, so what's left or short needn't be a multiple.
- With a `scale` line, an amount in a step also gives its unrounded weight as a percentage of the printed one, rounded up to a whole number, if that's 90 or less. The whole printed weight still comes from the shelf.
- An unmixed color's whole need is taken from the shelf, and is short if it's more than I have. That's only a warning. Without a `have` line, an unmixed color is unlimited, and there's none of a mixed one.
- A mixed color comes from the shelf as far as that goes in multiples of the `scale`, and any odd bit stays there. The rest is mixed in one batch. That's the smallest that's enough, has exactly its proportions, and has every ingredient a multiple of the `scale`, or of 0.01 g without one. What's over is spare, and isn't in the table of units, which counts the clay that goes into steps.
- A recipe has at most one `density` and one `scale`, and one `have` and one `mix` for each color. A color can't be mixed from itself, or after it has been an ingredient.
- `keep most` keeps the greatest whole length at which no color is short and no limit is passed. The worksheet names the colors that a millimeter more would run short of, unless that millimeter would pass a limit. The pictures are as if I had written the number, even in the last step's caption.
- `keep most` is refused if none of the unmixed colors in the cane, directly or through mixes, has a `have` line, or if even 1 mm is short. If 1 mm passes a limit, it's refused as `keep 1mm` would be.
- Each picture has its own scale, and gives its size. A stretch is drawn inside a dashed line for the size that it was. No seam is drawn between pieces of one color. A wrap or packing that's far thinner than a pixel can still show as a faint line.
- A run refuses to replace the recipe itself with a picture. If it stops for that, or can't write, the folder may hold pictures of two recipes, and no worksheet is printed.
- These limits keep the arithmetic and memory sound, and a recipe that's past one is refused at that line: sizes from 0.01 mm to 10 m, lengths up to 1 km, a cubic kilometer of clay in all, counts up to 1,000, wedges from a half to a 360th of a circle, no piece under a billionth of its bundle, and 20 million corners in all the stages' drawings together.
