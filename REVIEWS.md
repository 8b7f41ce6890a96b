# Reviews

## 2027-01-08, at 8bd1811

**No bug found.** All of this was tried on the released page, in Chromium.

- A model written afresh from README.md and the ticket agreed with both checklists (clauses, verdicts,
  order, depth and “Step of”) and with each feature's count, for 80 products of HD 4120 and 530 of
  random drafts full of circles. It also agreed with the changed verdicts, loose ends, counts and
  simplest products in the Every product reports of six amendments.
- About 40 odd wordings, markup and formulas in a clause, non-English titles, CRLF, a draft with no
  clauses, one with 70 features, and malformed addresses.
- Typing with other tabs open, undo, going back to the applied text, restoring the original, a saved
  text that can't be read, storage that's full or blocked, and a failed fetch of the Wasm.
- The focus's way to the reasons and back at three widths, and Back from a simplest product.
- Size. A tick takes 0.2 s with 1,000 clauses, 1 s with 5,000 and 4 s with 20,000.

### For the owner to decide

Each was seen, and each follows README.md's rules, but could hurt a user. The worst comes first.

1. **A range brings in only its ends.** Reword 13.2.4 as “shall meet [8.4.1] to [8.4.3]”. For Simple
   sensor + Life-safety alarm, the checklist says “8.4.1 to 8.4.3” and lacks the obligation 8.4.2.
   The text is accepted, and the loss shows only among the amendment's changes. Likewise “shall pass
   A.1”, with the brackets forgotten, is accepted and brings in nothing.
2. **A waived or alternative test is an obligation** (rule 8). “It shall not be required to pass
   [A.1]” and “It shall be blue and does not need to pass [A.1]” both list A.1 as one, though “need
   not” is refused. “It shall pass either [A.1] or [A.2]” lists both.
3. **A limit or a duty can be listed as a permission** (rules 4 and 7). That happens to “It may draw at
   most 2 W”, to A.1 in “It may be sold provided that it passes [A.1]”, and to “The lid shall not cut
   a finger” if only a “may” refers to it.
4. **An example by another name binds.** “1.1 Illustration: a lamp shall pass [A.1]” is an obligation,
   and so is a “shall” under the heading “Guidance (non-normative)”.
5. **A test that's needed twice has its steps once, with nothing to say where.** For Simple sensor +
   Outdoor use + Display, A.4.3 repeats the impact and rub tests after 1,000 hours of ultraviolet
   light. Their steps are only further up, under 11.2.3 and 3.1.2, so a lab has already ticked them.
6. **A test's steps can come in an order that a lab can't follow.**
   - For Appliance + Made for children, the pull (A.3.3.1) comes before the drop (A.3.1.1), though
     A.3.3.2 says that it follows the drop. The ticket's rule puts them so.
   - If 4.1.1 is amended to refer to [A.3.1.2], then “Afterward, the unit shall work” goes under it,
     ahead of the drop, and is missing under 4.1.2.
7. **A test's advice is parted from it.** With Simple sensor + Radio link, A.1.3 (photograph each unit
   before and after) is under the recommended range test, after all the obligatory tests that use A.1.

One small thing besides: in Amend and in Read the draft, a square on the map scrolls to its clause, but
after you scroll back, a second click on that square does nothing.
