# Reviews

Each is of the commit that it names. Since then, the first review's gaps 1 and 5 have been settled, and
so have the second's two bugs and its gap 1. README.md says what holds today.

## 2027-01-08, at 8bd1811

**No bug found.** All of this was tried on the released page, in Chromium.

- A model written afresh from README.md and the ticket agreed with both checklists (clauses, verdicts,
  order, depth and “Step of”) and with each feature's count, for 80 products of HD 4120 and 530 of
  random drafts full of circles. It also agreed with the changed verdicts, loose ends, counts and
  simplest products in the Every product reports of six amendments.
- About 40 odd wordings, markup and formulas in a clause, non-English titles, CRLF, a draft with no
  clauses, one with 70 features, and malformed addresses.
- Typing with other tabs open, undo, going back to the applied text, restoring the original, a saved
  text that can't be read, storage that's full or blocked, and a failed fetch of the Wasm.
- The focus's way to the reasons and back at three widths, and Back from a simplest product.
- Size. A tick takes 0.2 s with 1,000 clauses, 1 s with 5,000 and 4 s with 20,000.

### For the owner to decide

Each was seen, and each follows README.md's rules, but could hurt a user. The worst comes first.

1. **A range brings in only its ends.** Reword 13.2.4 as “shall meet [8.4.1] to [8.4.3]”. For Simple
   sensor + Life-safety alarm, the checklist says “8.4.1 to 8.4.3” and lacks the obligation 8.4.2.
   The text is accepted, and the loss shows only among the amendment's changes. Likewise “shall pass
   A.1”, with the brackets forgotten, is accepted and brings in nothing.
2. **A waived or alternative test is an obligation** (rule 8). “It shall not be required to pass
   [A.1]” and “It shall be blue and does not need to pass [A.1]” both list A.1 as one, though “need
   not” is refused. “It shall pass either [A.1] or [A.2]” lists both.
3. **A limit or a duty can be listed as a permission** (rules 4 and 7). That happens to “It may draw at
   most 2 W”, to A.1 in “It may be sold provided that it passes [A.1]”, and to “The lid shall not cut
   a finger” if only a “may” refers to it.
4. **An example by another name binds.** “1.1 Illustration: a lamp shall pass [A.1]” is an obligation,
   and so is a “shall” under the heading “Guidance (non-normative)”.
5. **A test that's needed twice has its steps once, with nothing to say where.** For Simple sensor +
   Outdoor use + Display, A.4.3 repeats the impact and rub tests after 1,000 hours of ultraviolet
   light. Their steps are only further up, under 11.2.3 and 3.1.2, so a lab has already ticked them.
6. **A test's steps can come in an order that a lab can't follow.**
   - For Appliance + Made for children, the pull (A.3.3.1) comes before the drop (A.3.1.1), though
     A.3.3.2 says that it follows the drop. The ticket's rule puts them so.
   - If 4.1.1 is amended to refer to [A.3.1.2], then “Afterward, the unit shall work” goes under it,
     ahead of the drop, and is missing under 4.1.2.
7. **A test's advice is parted from it.** With Simple sensor + Radio link, A.1.3 (photograph each unit
   before and after) is under the recommended range test, after all the obligatory tests that use A.1.

One small thing besides: in Amend and in Read the draft, a square on the map scrolls to its clause, but
after you scroll back, a second click on that square does nothing.

## 2027-01-08, a second review, at a0052f0

**Two bugs, both small.** No verdict, count or chain was wrong. The first review looked hardest at the
exports and Every product, so this one looked at the screens. All of it was tried on the released
page, in headless Chromium on Linux.

- Three sessions had 3,222 random actions in all: ticks, picks, searches, Back and Forward, reloads,
  resizing, typing, and drafts applied from another tab. After each, a model written afresh agreed with
  the lists, the map, the chooser's counts, Contents, Amend's table and the reasons (chain, obstacles,
  “also reached from”, circle and “What would change that”). Nothing panicked.
- The editor after Back from another page or a frozen tab, while a second tab amended the draft.
  Closing the tab straight after typing, an input method, and emoji. No text was lost.
- Copy against Download, long file names, the site served from a subfolder, a 320 px screen and dark
  mode. A real pointer on drafts of up to 20,000 clauses, and a draft with 150 features.

### Bugs

1. **Searching for an annex by its name misses its clauses.**
   - Input: open the page as it comes (HD 4120, Simple sensor + Replaceable battery + Radio link), and
     type `Annex A` in the search box.
   - Right answer: the nine obligations that this list shows under the heading “Annex A: Tests”, from
     A.1.1 to A.6.2. That's the page's own name for the section, and other headings are found as
     they're printed: `7 Security` finds its five.
   - What it did: it said “Nothing in this list matches “Annex A””, and the tabs read 0/53, 0/32 and
     0/20, with matches only under Left out. So it looks as if no test applies. `Annex A: Tests` finds
     nothing in any tab, though `Tests` finds the nine. For an Appliance with nothing ticked, `Annex C`
     gives just one of that annex's six obligations, C.3.2, beside 2.2.3.
2. **With many features ticked, neither checklist downloads.**
   - Input: apply a draft with `class appliance | A | x`, `# 1 T`, `1.1 It shall go.` and a feature for
     each of these ids. Tick them all, and choose Download as Markdown, or for a spreadsheet.

         replaceable-battery rechargeable-battery mains-power radio-link wired-data-port phone-app
         cloud-service software-updates user-accounts touch-display video-camera microphone
         outdoor-use life-safety-alarm made-for-children

   - Right answer: a file, since the brief says that the shortlist exports, and README.md invites your
     own draft with no limit on its ids. These are just HD 4120's features, with their names spelled out.
   - What it did: no file was saved, and the page said nothing. The file's name would have had 251
     characters. With the last feature unticked it has 233, and both downloads work. HD 4120's own ids
     are too short for this. A browser with a window may shorten the name or ask for another, which
     couldn't be tried here.

### For the owner to decide

Each was seen. These add to the first review's seven, and the worst comes first.

1. **An exception that can never hold is accepted.** Replace the two `unless` lines of 7.2.2 with
   `unless sensor and light`, which is how one would say it in English. No product has two classes, so
   it lets nobody off, and 7.2.2 becomes an obligation for 64,512 more products. That shows among an
   amendment's changes, but it isn't a loose end, so nothing would point to it in a new draft.
2. **A reference that brings in no clause isn't always a loose end.** Reword 4.1.1 as “Edges shall meet
   Annex [E]”, which has only notes and examples. Or write “Edges shall meet [6]”, of which a Simple
   sensor with nothing ticked gets 0 of 28 clauses. Neither is under “References that lead nowhere”,
   as rule 6 of “What ‘Every product’ counts” has it.
3. **A heading can hide a ban.** “# 4.4 No product may contain asbestos” is accepted, and is on no
   checklist. Every product says “No clause is reworded or changes its verdict.”
4. **Pointing at a feature stalls the page on a very long draft.** It's instant with 1,000 clauses, and
   takes 2 s with 5,000 and 41 s with 20,000. With reduced motion set, the last takes 0.2 s. In Read
   the draft, a tick by mouse takes 3 s with 5,000 and 55 s with 20,000. The brief asks for only
   several hundred clauses, but README.md gives a time for 20,000.

One small thing besides: put `unless hub` under “# 3 Marking”, and the reasons for 3.1.1 still say “It
covers every class”, just above the line about its exception for “Hub”.
