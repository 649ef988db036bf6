# Reviews

## 2027-01-07, at eff82bb

Two small bugs, both in how the output is presented. I found no wrong stake, vote, threshold, shading
or flag, and no panic.

### Bugs

**1. A Hebrew name scrambles the text that follows it in a picture.**

    parent: Top
    threshold: 50%
    company: Top
    company: מלונות דן
    hotel: מלון הים
    hotel: 7 Arches Ltd
    company: Other
    holding: Top | מלונות דן | 100%
    holding: מלונות דן | מלון הים | 100%
    holding: מלונות דן | 7 Arches Ltd | 100%

Run `chart` with `--branch` and the second company's name, and open the SVG in Chromium. Below,
HEBREW stands for a Hebrew name, and the words are given from left to right as they're seen.

- Right: the stack's list reads `HEBREW; 7 Arches Ltd`, since README.md says that each company is
  named in its box or its stack's list. The heading reads `Extract for HEBREW: 4 of 5 companies.`
- Seen: `7 ;HEBREW Arches Ltd`, so one hotel's name is torn in two, with the other's inside it. The
  heading reads `Extract for 4 :HEBREW of 5 companies.` The SVG's source has the words in the right
  order, so this only shows when it's drawn. Direction marks are refused, so a user can't add one.

**2. The table leaves the listed order for a company that has no holder left to wait for.**

    parent: Top
    threshold: 50%
    company: UK
    hotel: Bath
    company: Asia
    company: Top
    holding: Top | UK | 100%
    holding: UK | Bath | 100%
    holding: Top | Asia | 100%

- Right: `table` gives Top, UK, Bath, Asia. NOTES.md says "The table has the companies in their listed
  order, except that each one waits for its holders." Bath is listed before Asia, and its only holder
  is UK.
- Seen: Top, UK, Asia, Bath, in the table and in the index of `sheets`. The figures are right.

### For the owner to decide

I saw each of these. None breaks a stated rule, but each could hurt a user.

- **A low own threshold can shade a company that a partner controls.** Add
  `control: Alpenhof Hotels GmbH | 1/3` to examples/meridian.txt. Our 40% of the votes then reads as
  control, with no flag, beside the family's 60%. NOTES.md has the rule.
- **A listing that's changed in a pipe can be lost.** `sed s/50%/75%/ x | tmp/main table - -o x`
  replaces x with the table, and exits with 0. NOTES.md names the gap.
- **A branch keeps the whole listing's title.** With `title: Top, before the sale of Asia` in bug 2's
  listing, the chart for `--branch UK` shows those words to a lender who's only meant to see UK.
- **A run of `sheets` that's stopped leaves part of a set.** After SIGTERM, the folder had 5 of 429
  sheets, and the next run refused it as not empty.
- **A listing that's cut short can still be accepted.** A last holding of `3/40` that's cut to `3/4`,
  with no line end, turns a minority into control with no warning.
- **A venture with many holders is hard to read on A3.** Eight make a sheet 1,776 pixels wide, and
  twenty 4,368, which prints at 38% of the usual size. README.md names the limit.

### What I tried

- 3,000 random groups of up to 70 companies, with own thresholds, ties, holdings of 0%, up to seven
  holders, a parent that has holders, shuffled lines and branches. A separate Python model read back
  each table, chart and set of sheets. It checked the figures, labels, overlaps, lines, joint
  ventures, siblings' order, homes, references, index and sheet sizes, and found no fault.
- `control:` lines at, just below and above the votes, at 0% and 100%, mistaken, repeated, and with
  `--parent` and `--threshold`.
- Names with markup, keywords and invisible characters, an empty listing, one pasted twice, and the
  table piped back in. I looked at Latin, Cyrillic and Hebrew names in Chromium.
- Output through links, to a folder in use, and from four runs of `sheets` at once.
- Ten shapes of group, most of them at 300, 1,000 and 3,000 companies. Tables and sheets took under
  4 s. The slowest charts took about 21 s, with four runs at a time: 3,000 companies that are mostly
  jointly owned, and a chain of 300 in each of which the parent also has a holding.

### What README.md calls proved

Two sentences said more than their claims. In a scratch copy, all 106 claims were still proved with
both of these slips. The tests catch both, so README.md now calls those parts only tested.

- "No index follows a failure to save the set": `save_sheets` returns in place of `fail e`.
- "Two companies share a box exactly when" they're alike: `Company.renumbered` leaves the holdings
  unsorted, which parts two hotels whose holdings are listed in different orders.
