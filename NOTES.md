# Notes

## What must always hold
1. Our stake in a company is exactly the sum, over every chain of holdings, of the shares multiplied
   along it. It's never more than the whole, and rounding only changes how it's printed.
2. A company other than the parent is controlled, and shaded, exactly when the votes held by the
   parent and the companies that it controls exceed its own threshold, or the general one if it has
   none. That's so even where somebody else has more: at 30%, the group's 35% controls a company
   whose partner holds the other 65%.
3. A circle of holdings, or shares or votes that add up to more than the whole, is refused with the
   companies' names, and nothing is drawn.
4. Every company that's shown is on the chart once, or at home on one sheet of a set, by itself or
   counted in a stack. A stack never hides a difference between its companies.
5. A jointly owned company is below its owners and between them, wherever their holdings are drawn.
   Its box's center is between those of its leftmost and rightmost owner.
6. Every holding among the companies shown is drawn once in a chart or a set of sheets, with its own
   label, on a line that I can follow: no box covers another, no line runs through a box, and two
   holders' lines never run along each other.
7. In a branch or on a sheet, a company's stake, votes, threshold, shading and flag are exactly
   those on the whole chart.
8. A branch names and counts only the parent, the chosen company, what that holds directly or
   indirectly, and the direct and indirect holders of all these. The own threshold of any other
   company leaves no trace in it, and the parent's leaves none anywhere.
9. Every reference and index entry names the right sheets.
10. Old and new sheets never mix in a folder.
11. In a picture, a name never moves or splits the text around it.
12. Two listed companies never have names that differ only by invisible characters.

## Other rules

### The listing
- Holdings may add up to less than the whole. The rest belongs to others who aren't drawn, and the
  threshold is measured against all of a company's votes.
- The parent may have holders of its own, which are outside the group.
- A second holding between the same two companies is refused, so classes of shares have to be
  combined on one line. So is a portion with no `%` or `/`, and a general threshold above 100%.
- When names are matched, Turkish ı and İ don't match I and i. Names, notes and the title can't
  contain `|`.
- The invisible direction marks that come with pasted Arabic or Hebrew are refused as control
  characters in a listing, though not in an option.
- Lines end with LF or CR LF. Any other line break inside a line, such as a lone CR, is refused, even
  in a comment.
- A refusal lists the mistaken lines, but a repeat may go unlisted while the first such line has a
  mistake of its own. If no line is mistaken, it lists every total above the whole, and the first
  circle that's found.

### The figures and the table
- Percentages have at most two decimals, and a tie rounds up. A rounded one is marked with ≈, and one
  that would round to nothing or to the whole reads <0.01% or >99.99%.
- The table and the index have the companies in their listed order, except that one that's listed
  before a direct or indirect holder waits for the last of those. Companies that wait for the same
  holder follow it level by level, and in their listed order within a level.
- A company's own threshold is shown even if it equals the general one, or the company is outside the
  group. In a branch's table, these lines come after the one that counts the companies.

### The pictures
- The same listing always gives the same chart. Companies with the same holders are in their listed
  order from left to right. Only one that holds part of a joint venture, itself or through others,
  may be moved, to bring that venture's owners together.
- The parent is drawn dark, and not in the shade of a controlled company.
- Two identical hotels are enough for a stack, even if they're jointly owned. Their notes and own
  thresholds have to match exactly, so "Wales" and "wales" make two boxes, and so do a hotel with its
  own 50% and one that follows a general 50%. Each stack's names are listed below the chart.
- A branch numbers its own stacks from 1. Sheets have the stack numbers and the key of the chart that
  the same options give.
- A name runs the way of its first letter, on each of its lines. One with Hebrew or Arabic in it is
  put between invisible direction marks. A note and a `title:` get none.

### The sheets
- A sheet is never smaller than A3, however little is on it, so that a set prints at one scale.
- A joint venture is in the family of the holder with the most shares, or the first of them in the
  table. A holder outside the group only counts if they all are. The parent begins a family of its
  own, even if it has holders.
- A repeated holder is in a sheet's top row, or just above what it holds if it's outside the group.
  Only if that doesn't fit do the boxes get the rows and columns that they have in a branch's chart.
- Two sheets in a row are written as a range, as in `Continued on sheets 4-5`. After `sheet-999.svg`
  comes `sheet-1000.svg`.

### Saving
- `-o` can't name a file that holds exactly the listing that was read, even if that came through a
  pipe. So it can't name an exact copy either. A listing that's changed on its way through the pipe
  isn't protected, and neither is one that the shell writes to with `>` or `>>`.
- A hidden file makes a folder not empty. A listing that's refused is reported first. If `-o` names a
  file where `sheets` needs a folder, that's a failed write.
- If a sheet can't be written, those before it are removed again. If only the index can't be printed,
  the exit code is 3 and the sheets stay.
