# Clauses That Apply to Us

A page that narrows a long draft standard to the clauses that bind one product, and says why each
does. Its draft, HD 4120, is made up and has 334 clauses. It runs in the browser, with no server.

- **Choose a class and tick features.** Each unticked feature shows how many obligations it would
  add, and how many it would lift. Point at one to see them on the map.
- **Pick a clause** for its full chain of reasons, or for what keeps it out.
- **Export checklist** gives the whole shortlist as Markdown, or as CSV for a spreadsheet.
- **Read the draft** shows all of it, with what doesn't apply faded.
- **Amend** lets you edit the draft, or paste your own, and see what changes for your product.

Your choices are in the address, so a link shares them. Amendments stay in your browser, and don't
travel with a link.

It's written in Stet, whose pages are experimental. It has been tried only in Chromium.

    stet run --watch    # serves the page
    stet test           # runs the tests, some of them in Chromium
    stet prove          # proves the claims
    stet release        # writes the site to site/dist

## An open question

Say that a reference brings in just clause 2.1, of a section that's written for other products, and
that 2.1 itself says “shall meet [2]”. Should the rest of section 2 come in? The page lists it, since
a listed clause refers to it and the chain came from outside. A stricter reading, in which a
reference from inside a section never counts, would leave out clauses that 2.1 tells the maker to
meet.

## When a clause applies

The brief leaves this open, so these are the page's own decisions.

1. A chain of reasons begins at a top section. It goes down through headings (›) and along
   references (→). The product has to meet every condition on it that a reference doesn't pass.
2. A reference passes the conditions of the headings above its target. That's how a coin cell brings
   a section for children's products to a leak sensor.
   - A reference to a heading passes that heading's own conditions too, even for a top section.
     Conditions under the heading still hold, on subheadings and on clauses.
   - A reference to a clause still needs that clause's own conditions.
   - A heading that's reached from its parent, or that begins a chain, needs its own conditions. So
     a section can't bring itself in by referring to itself: the chain has to come from outside.
3. An exception always wins. One on a heading covers all that's under it, even against a reference.
4. A chain is as firm as its weakest verb, and a clause takes its firmest chain. So a “shall” that's
   reached only through a “should” is listed as a recommendation, and says why.
5. A section that's “only by reference”, such as an annex of tests, starts no chain. A pointer such
   as “see 10” continues none.

## What's proved

These hold for any draft that has been read in, and any product. The claims are in
site/src/rules/shortlist.stet, impact.stet and meaning.stet, which also defines a chain.

- Every clause on the shortlist has a chain of reasons that the product's choices satisfy.
- No clause that has a chain is missed, or listed as weaker than its firmest chain.
- If a listed clause refers to a heading, each clause directly under that heading is listed too,
  unless an exception, its own condition or its own “only by reference” keeps it out. It's at least
  as firm as the weaker of the referring clause's listing and its own verb.
- Notes and examples are never listed, and are never a link in a chain.
- Only a “shall” clause can be an obligation, and no clause is listed against an exception.
- No clause is listed against its own conditions. If one is listed under a heading whose conditions
  aren't met, its chain entered that section by a reference from outside it.
- A clause is listed once, however many references reach it.
- The search always ends with an answer, whatever circles the references make.
- What a feature would add is exactly the obligations that the product has with it and doesn't have
  without it, each counted once. What it would lift is the reverse.

## What's only tested

- Reading the draft's text: which lines are notes, which verb a clause has, and what it refers to.
- Putting chains into words, and what's shown beside them: obstacles, other ways in and circles.
- That the chain shown is a shortest one.
- The checklists, the map, the search box, the address, amendments, and all that the page draws.

The shortlist is also compared with a slow model, on generated drafts that are full of circles.

## Writing a draft

Each item is one line. A condition belongs to the heading or the clause above it.

    draft T 1 | Lamps
    class lamp | Lamp | A short description
    class hub | Hub | A short description
    feature radio | Radio link | Its group in the chooser

    # 1 General
    1.1 The product shall pass [A.1].
      if hub or radio
      unless lamp and radio
    1.2 It should be marked ([see A]).
    NOTE This binds nobody, and nor does an EXAMPLE.
    # A Tests
      only by reference
    A.1 The product shall survive a drop.

With several `if` lines, all have to hold. With several `unless` lines, any one is enough. Both name
classes and features, and can't depend on whether another clause applies. A clause uses just one of
“shall”, “should” and “may”. A mistake, such as a reference to nothing, is refused with its line.

## The code

In site/src, rules/ has the proved search, draft/ has the text and its parser, and reports/ turns
results into words, lists and shapes. None of those has a var or a view. state/ has what the page
remembers and derives, and views/ draws it.

The page uses Stet's look, icons, tabs, menus, dialog, toasts, tooltips, tree_view, code_view and
data_table. It leaves these parts:

- **panes,** since the page scrolls as one document, and its columns become sheets on a phone.
- **zoomable,** since the map is a thin strip that fits a desktop and only needs to slide on a phone.
- **diff_view,** since what matters in an amendment is which verdicts change, and a table shows that.
- **combobox and MultiSelect,** since every unticked feature has to stay in sight with its count.
- **shortcuts,** since the page has no commands that need keys of their own.
