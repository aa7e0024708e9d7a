# Notes

## Open questions about the spec
- **How large is a unit of clay?** The spec doesn't say. It's one cubic millimeter, so that rounding to whole units never shows in a pattern.
- **Which steps ruin the ends?** Only stretching does. Pressing keeps a cane's area, and so its length.
- **What is "too thin"?** A rod or a wrap is a detail, and it's too thin when its thinnest copy is, on average, thinner than the recipe's `finest`. A wrap that's pinched at one spot alone isn't reported.

## Rules that must always hold
1. Pressing, stretching or squeezing a cane never changes a color's share of its cross section.
2. Every unit of clay that I start with ends up in the cane, the scrap or the leftovers.
3. If I start with the lengths that I'm told, I never run short, even after trimming the ruined ends.
4. A detail that gets too thin is always reported, once, at the first step that makes it so.
5. No piece of cane is used twice.
6. The pictures show the same cane that the amounts are for.
