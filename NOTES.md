# Notes

## Open questions
- **Should a threshold below 50% shade a company where somebody else has more votes?** With a
  threshold of 30%, the group's 35% controls a company even if a partner holds the other 65%. That's
  the rule as SPEC.md gives it, so it's followed.
- **What counts as control differing from ownership?** SPEC.md doesn't say. The stake is measured
  against the same threshold as the votes, and a company is flagged when just one of them exceeds it.
- **When are two hotel companies identical?** Here they need the same holders, with exactly the same
  shares and votes, and the same note, so that hotels in different countries can be kept apart.
  Notes have to match exactly, so "Wales" and "wales" make two boxes.
- **Should a refusal name every circle?** It names one, so a listing with two separate circles takes
  two rounds to mend.
- **Should names allow the invisible direction marks that come with pasted Arabic or Hebrew?** They're
  refused as control characters, since they can change how a name reads.

## What must always hold
1. Our stake in a company is exactly the sum, over every chain of holdings, of the shares multiplied
   along it. It's never more than the whole, and rounding only changes how it's printed.
2. A company is shaded exactly when the votes held by the parent and the companies that it controls
   exceed the threshold. Meeting the threshold isn't enough.
3. A circle of holdings, or shares or votes that add up to more than the whole, is refused with the
   companies' names, and nothing is drawn.
4. Every company is on the chart once, by itself or counted in a stack, and a stack never hides a
   difference between its companies.
5. A jointly owned company is below its owners and between them.
6. Every holding has its own label, on a line that I can follow: no box covers another, no line runs
   through a box, and two holders' lines never run along each other.

## Other rules
- The parent is drawn dark, and not in the shade of a controlled company. It may have holders of its
  own, which are outside the group.
- Holdings may add up to less than the whole. The rest belongs to others who aren't drawn, and the
  threshold is measured against all of a company's votes.
- Names match whatever their case and spacing, except that Turkish ı and İ don't match I and i.
  Names, notes and the title can't contain `|`.
- Lines end with LF or CR LF. Any other line break inside a line, such as a lone CR, is refused, even
  in a comment.
- A second holding between the same two companies is refused, so classes of shares have to be
  combined on one line. So is a portion with no `%` or `/`, and a threshold above 100%.
- A refusal lists every mistaken line. If there are none, it lists every total above the whole, and
  the first circle that's found. The output file is left as it was.
- `-o` can't name a file that holds exactly the listing that was read, even if that came through a
  pipe. So it can't name an exact copy either. A listing that's changed on its way through the pipe
  isn't protected, and neither is one that the shell writes to with `>` or `>>`.
- Percentages have at most two decimals, and a tie rounds up. A rounded one is marked with ≈, and one
  that would round to nothing or to the whole reads <0.01% or >99.99%.
- Two identical hotels are enough for a stack, even if they're jointly owned. A hotel that nobody
  holds keeps its own box. Each stack's names are listed below the chart.
- "Between its owners" means that a box's center is between those of its leftmost and rightmost owner.
- The same listing always gives the same chart. Companies with the same holders are in their listed
  order from left to right. Only one that holds part of a joint venture, itself or through others,
  may be moved, to bring that venture's owners together.
- The table has the companies in their listed order, except that each one waits for its holders.
