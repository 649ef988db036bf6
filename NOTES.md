# Notes

## Open questions
- **Should a threshold below 50% shade a company where somebody else has more votes?** With a
  threshold of 30%, the group's 35% controls a company even if a partner holds the other 65%. That's
  the rule as SPEC.md gives it, so it's followed.
- **What counts as control differing from ownership?** SPEC.md doesn't say. The stake is measured
  against the same threshold as the votes, and a company is flagged when just one of them exceeds it.
- **When are two hotel companies identical?** Here they need the same holders, with exactly the same
  shares and votes, and the same note, so that hotels in different countries can be kept apart.

## What must always hold
1. Our stake in a company is exactly the sum, over every chain of holdings, of the shares multiplied
   along it. It's never more than the whole, and rounding only changes how it's printed.
2. A company is shaded exactly when the votes held by the parent and the companies that it controls
   exceed the threshold. Meeting the threshold isn't enough.
3. A circle of holdings, or shares or votes that add up to more than the whole, is refused with the
   companies' names, and nothing is drawn.
4. Every company is on the chart once, by itself or counted in a stack, and a stack never hides a
   difference between its companies.
5. A jointly owned company is below its owners and between them.
6. Every holding has its own label, on a line that I can follow: no box covers another, no line runs
   through a box, and two holders' lines never run along each other.
