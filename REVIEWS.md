# Reviews

## 2027-01-07, at eff82bb

Two small bugs, both in how the output is presented. I found no wrong stake, vote, threshold, shading
or flag, and no panic.

### Bugs

**1. A Hebrew name scrambles the text that follows it in a picture.**

    parent: Top
    threshold: 50%
    company: Top
    company: מלונות דן
    hotel: מלון הים
    hotel: 7 Arches Ltd
    company: Other
    holding: Top | מלונות דן | 100%
    holding: מלונות דן | מלון הים | 100%
    holding: מלונות דן | 7 Arches Ltd | 100%

Run `chart` with `--branch` and the second company's name, and open the SVG in Chromium. Below,
HEBREW stands for a Hebrew name, and the words are given from left to right as they're seen.

- Right: the stack's list reads `HEBREW; 7 Arches Ltd`, since README.md says that each company is
  named in its box or its stack's list. The heading reads `Extract for HEBREW: 4 of 5 companies.`
- Seen: `7 ;HEBREW Arches Ltd`, so one hotel's name is torn in two, with the other's inside it. The
  heading reads `Extract for 4 :HEBREW of 5 companies.` The SVG's source has the words in the right
  order, so this only shows when it's drawn. Direction marks are refused, so a user can't add one.

**2. The table leaves the listed order for a company that has no holder left to wait for.**

    parent: Top
    threshold: 50%
    company: UK
    hotel: Bath
    company: Asia
    company: Top
    holding: Top | UK | 100%
    holding: UK | Bath | 100%
    holding: Top | Asia | 100%

- Right: `table` gives Top, UK, Bath, Asia. NOTES.md says "The table has the companies in their listed
  order, except that each one waits for its holders." Bath is listed before Asia, and its only holder
  is UK.
- Seen: Top, UK, Asia, Bath, in the table and in the index of `sheets`. The figures are right.

### For the owner to decide

I saw each of these. None breaks a stated rule, but each could hurt a user.

- **A low own threshold can shade a company that a partner controls.** Add
  `control: Alpenhof Hotels GmbH | 1/3` to examples/meridian.txt. Our 40% of the votes then reads as
  control, with no flag, beside the family's 60%. NOTES.md has the rule.
- **A listing that's changed in a pipe can be lost.** `sed s/50%/75%/ x | tmp/main table - -o x`
  replaces x with the table, and exits with 0. NOTES.md names the gap.
- **A branch keeps the whole listing's title.** With `title: Top, before the sale of Asia` in bug 2's
  listing, the chart for `--branch UK` shows those words to a lender who's only meant to see UK.
- **A run of `sheets` that's stopped leaves part of a set.** After SIGTERM, the folder had 5 of 429
  sheets, and the next run refused it as not empty.
- **A listing that's cut short can still be accepted.** A last holding of `3/40` that's cut to `3/4`,
  with no line end, turns a minority into control with no warning.
- **A venture with many holders is hard to read on A3.** Eight make a sheet 1,776 pixels wide, and
  twenty 4,368, which prints at 38% of the usual size. README.md names the limit.

### What I tried

- 3,000 random groups of up to 70 companies, with own thresholds, ties, holdings of 0%, up to seven
  holders, a parent that has holders, shuffled lines and branches. A separate Python model read back
  each table, chart and set of sheets. It checked the figures, labels, overlaps, lines, joint
  ventures, siblings' order, homes, references, index and sheet sizes, and found no fault.
- `control:` lines at, just below and above the votes, at 0% and 100%, mistaken, repeated, and with
  `--parent` and `--threshold`.
- Names with markup, keywords and invisible characters, an empty listing, one pasted twice, and the
  table piped back in. I looked at Latin, Cyrillic and Hebrew names in Chromium.
- Output through links, to a folder in use, and from four runs of `sheets` at once.
- Ten shapes of group, most of them at 300, 1,000 and 3,000 companies. Tables and sheets took under
  4 s. The slowest charts took about 21 s, with four runs at a time: 3,000 companies that are mostly
  jointly owned, and a chain of 300 in each of which the parent also has a holding.

### What README.md calls proved

Two sentences said more than their claims. In a scratch copy, all 106 claims were still proved with
both of these slips. The tests catch both, so README.md now calls those parts only tested.

- "No index follows a failure to save the set": `save_sheets` returns in place of `fail e`.
- "Two companies share a box exactly when" they're alike: `Company.renumbered` leaves the holdings
  unsorted, which parts two hotels whose holdings are listed in different orders.

## 2027-01-07, at 1918ea5: a second review

This looked where the one above didn't. It found three more small bugs: two in where sheets are cut,
and one in a refusal. I saw no wrong figure, lost data or panic. The two bugs above are still open.

### Bugs

The listings below are made with these shell functions:

    top() { echo "parent: Top"; echo "threshold: 50%"; echo "company: Top"; }
    sub() { echo "company: $2"; echo "holding: $1 | $2 | ${3:-100%}"; }

**3. A company gets a sheet larger than A3, though it fits on A3 with its holders.**

    { top; for n in A B C D E F G; do sub Top $n; echo "holding: $n | Services | 10%"; done
      sub Top Other; sub Top Services 30%; } > tmp/wide.txt
    tmp/main sheets tmp/wide.txt -o tmp/wide

- Right: every sheet is 1650 by 1170. README.md allows a larger one only for "a box that can't fit
  even alone with its holders". With `--branch Services`, the program draws just Services and its
  eight holders on one A3 sheet. With `company: Other` listed last, the whole group takes two.
- Seen: three sheets, and Services is on the third, which is 1776 pixels wide. There's no warning.

**4. A branch that fits on a sheet is cut, when it shares a venture with another branch.**

    { top; sub Top UK; sub Top Asia; sub Asia Japan; sub Asia Siam
      sub UK Bath; sub UK Leeds; sub UK York; sub UK Ely; sub UK Venture 60%
      sub UK Hull; sub UK Dover; echo "holding: Siam | Venture | 40%"; } > tmp/cut.txt
    tmp/main sheets tmp/cut.txt -o tmp/cut

- Right: UK and its seven companies have one home. README.md says "A branch that fits on a sheet is
  kept together". With `--branch UK`, they all fit on one A3 sheet, along with Top, Asia and Siam.
- Seen: Dover alone is at home on sheet 2, while Japan, from the other branch, is on sheet 1. A branch
  that fits was cut in 12 of 1,500 random groups.

**5. A refusal leaves out a repeated line, if the first one has a mistake of its own.**

    { top; sub Top Bath 60; echo "holding: Top | Bath | 40%"; } | tmp/main table -

- Right: it lists line 5, which has no `%`, and line 6, a second holding between the same two
  companies. NOTES.md says "A refusal lists every mistaken line."
- Seen: only line 5. Line 6 is refused on the next run, once line 5 is mended. `threshold: 50`
  followed by `threshold: 50%` also gets just the first line listed.

### For the owner to decide

- **A second `--branch` silently replaces the first.** Somebody who names two branches for a lender
  gets only the last, with exit code 0. The heading does name the one that's shown.
- **A zero-width space makes a second company that looks the same.** `hotel: C`, and the same with
  U+200B after it, are both accepted. Each can be held at 60%, and the table has two rows that read
  alike. Without that character, the repeat is refused.
- **A long word is broken at any letter, with no hyphen.** A box reads `Grundstücksverwaltungsg` /
  `esellschaft`, or `Saint-Jean-Cap-Ferrat-Cô` / `te-d’Azur`, though that has hyphens to break at.
- **Chromium prints a blank page after a sheet.** I printed a copy to PDF, with a style added to ask
  for A3 landscape, and the default margins. All the text was on the first page.

### What I tried

- 1,500 random groups, with partners and shared ventures. For each branch of under 30 companies that
  was cut, I asked whether `sheets --branch` puts it on one sheet.
- The promised sheet counts, 300 times each with shuffled lines, notes, flags and own thresholds. 100
  subsidiaries took at most 15 sheets. The three regions took at most 18, and no country's five were
  parted.
- 3,000 random listings with CR LF, of which half had circles or totals above the whole, some by only
  1/10^30. Python agreed with every exit code and total, and each circle that was named was real.
- 33 ways to write a portion, such as `33 1/3%`, `12,5%` and `1.200/5.000`. None was misread.
- Repeated and empty options, UTF-16, file names that aren't UTF-8, nested folders, named pipes, a
  private file with a hard link, and closed or full standard streams.
- Text measured in Chromium with Liberation Sans, including wide capitals in Latin, Greek and
  Cyrillic. None left its box or label.
- 10,000 companies as a tree, a stack and a circle, 1,000 with real share counts and three holders
  each, and 1,000 that share a nominee. Each command took under 3 s.
