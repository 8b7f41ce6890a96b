# Clauses That Apply to Us

This web page narrows a long draft standard to the clauses that bind one product, and says why each
of them does. It's for members of a standards committee who want to know what their draft really asks
of a small, simple device, and for the lab that has to test one. You choose a class of product and
tick its features, and the page sorts the clauses that apply into obligations, recommendations and
permissions.

The page comes with a made-up draft, HD 4120, which you can amend or replace with your own. It runs in
the browser, with no server, and has been tried only in Chromium.

## Get a checklist

You need Stet, and node 22.15 or later. Run this in the project's folder, and open
http://127.0.0.1:8080.

    stet run --watch

1. The page opens on a **Simple sensor**, with **Replaceable battery** and **Radio link** ticked. It
   says “53 obligations in a draft of 334 clauses”.
2. Tick **Outdoor use**, which is marked “+9”. The tabs now count 62 obligations, 34 recommendations
   and 20 permissions, and 218 clauses are left out.
3. Choose **Export checklist**, and then **Download as Markdown**. The browser saves
   checklist-sensor-battery-radio-outdoor.md, which has these lines among others:

```
# Checklist for HD 4120: Small electronic devices for the home

Product: Simple sensor + Replaceable battery + Radio link + Outdoor use
…
## Obligations (62)
…
- [ ] **13.1.1** The product shall pass the weather tests of A.4.
  - Outdoor use: 13 › 13.1 › 13.1.1
  - [ ] **A.4.1** The unit shall work after ten minutes of water jets from every side.
    - Outdoor use: 13 › 13.1 › 13.1.1 → A.4 › A.4.1
```

Under each clause is its chain of reasons, in which › goes down through a heading and → follows a
reference. So A.4.1 applies because you ticked Outdoor use, which brings in 13.1.1, which refers to
A.4.

## How far you can rely on it

Some things are proved, for every product and every draft that the page accepts. The shortlist has
exactly the clauses that have a chain of reasons, each once, and as firmly as its firmest chain. A
NOTE or an EXAMPLE line is never listed, and circular references never hang the search. What a
feature would add is exact, and putting a checklist in order neither loses nor repeats a clause.

Other things are only tested. Those include reading which heading and which conditions each line of a
draft belongs to, the totals on the Every product screen, and all that the page draws or writes to a
file. [The checks](#the-checks) gives the full account.

## Limits

- A waived or alternative test binds, as in “shall not be required to pass [A.1]” or “either [A.1] or
  [A.2]”. So does a clause that's called an “illustration”, or is in a “non-normative” section.
- A limit or a duty in a “may” clause is a permission, as in “It may draw at most 2 W”. A heading with
  “may” can hide a ban, as in “No product may contain asbestos”, which is on no checklist.
- A test's steps keep the draft's order, even where their words give another.
- A reference to a section that brings in no clause isn't always a loose end. One to an annex that has
  only notes isn't, for instance.
- Pointing at a feature is slow on a draft of many thousands of clauses.
- A second click on a square of the map doesn't scroll to its clause again.
- “It covers every class” is said even of a section that has an exception for a class.

## Using the page

- **Shortlist** has a tab for each verdict. Pick a clause there, or on the map, for its reasons.
- **Read the draft** shows all of it, with what doesn't apply faded.
- **Amend** lets you edit the draft, or paste your own, and see what changes for your product.
- **Every product** shows what the applied amendment changes for all products, and the draft's loose
  ends. **Download report** gives that as Markdown.

**Choices.** Each unticked feature shows how many obligations it would add, and how many it would
lift. Point at one to see them on the map. Your choices are in the address, so a link shares them.

**Search.** Each word or number has to be in a clause or in a heading over it. A heading as it's
printed finds all that's under it. “Annex A”, in any case and with or without its colon, finds just
the clauses under that annex and those whose words or headings say “Annex A”. “Annex” alone finds
every annex's clauses too.

**Amendments** stay in your browser, and don't travel with a link. The editor can always go back to
the text that you last applied. If that can't be read, the page says why and shows the original. A
browser that's killed may lose the last minute of typing. A text that lacks one of your choices is
judged for another product, and unless both of Amend's counts are for yours, it says whose the
original's is.

**The focus.** At any width, picking a clause by keyboard moves the focus to its reasons. Escape or
the close button shuts them, and puts the focus back, in sight, on the clause, question or number that
opened them, however far you've gone on inside them. If the clause has left the list, the focus goes
to the list's start. Ticking or typing never loses the focus to them. If you both open and close them
by pointer, the page doesn't scroll back.

## When a clause applies

1. A clause applies if a **chain** of reasons leads to it, and it's listed once, however many do. A
   chain begins at a top section, and goes down through headings and along references. The product has
   to meet every condition on it that a reference doesn't pass.
2. A reference passes the conditions of the headings above its target. That's how a coin cell brings
   a section for children's products to a leak sensor.
   - A reference to a heading passes that heading's own conditions too, even for a top section.
     Conditions under the heading still hold, on subheadings and on clauses.
   - A reference to a clause still needs that clause's own conditions.
   - A heading that's reached from its parent, or that begins a chain, needs its own conditions. So
     a section can't bring itself in by referring to itself: the chain has to come from outside.
   - Once a chain has come from outside, a reference from inside the section counts. If just 2.1 is
     brought in, and it says “shall meet [2]”, the rest of section 2 comes in.
3. An exception always wins. One on a heading covers all that's under it, even against a reference.
4. “Shall” makes an obligation, “should” a recommendation and “may” a permission. A chain is as firm
   as its weakest verb, and a clause takes its firmest chain. So a “shall” that's reached only through
   a “should” is a recommendation, and through a “may” a permission, even a “shall not”. Either way, a
   line says why. A draft that wants such a duty to bind makes the option a feature.
5. A section that's “only by reference”, such as an annex of tests, starts no chain. Notes and
   examples are never listed, and are never a link in a chain.
6. A clause's verb decides its force, and each of its references brings in its target, whatever its
   other words say. So write “shall” for what has to bind, and a pointer for what mustn't come in.

## What the reasons say

1. A listed clause shows a shortest chain of its verdict, and the choices that the chain rests on.
   Those are enough to give any product the same chain, unless an exception lets it off, though they
   may not all be needed.
2. A reference is said to reach into each section at or over its target whose conditions aren't met.
3. A clause is “also reached from” the listed clauses, off its chain, that refer to it or to a heading
   from which a chain can come down to it. One of those may itself be listed only because of it.
4. A clause is in a circle if a chain can lead from it back to itself for this product, and a shortest
   way back is shown.
5. A clause that's left out is blamed on each exception over it, and on each unmet condition or
   “only by reference” that no reference has passed. Only a clause that applies now counts as passing
   one. So a tick that brings in a new reference can get past several obstacles at once.
6. “What would change that” offers each single tick or untick that would change the verdict.

## The checklists

**Export checklist** gives the whole shortlist as Markdown, or as CSV for a spreadsheet. A lab works
down a checklist, so there, unlike on the screens, a test's steps come under the clause that calls
for it.

1. Obligations come first, then recommendations, then permissions. No clause appears twice.
2. A **step** is a clause that's “only by reference”, or stands under a heading that is, however far
   up. A listed clause **calls for** a listed step if both have the same verdict, and the clause
   refers to the step, or to a heading from which a chain can come down to it for this product. So a
   “should” that repeats an obligatory test calls for none of its steps.
3. Straight after each clause and its line of reasons come the steps that it calls for, in the
   draft's order. A step that calls for further steps has those straight after it, in the same way.
4. Everything else stays under its verdict, in the draft's order. That includes a step that nothing
   calls for, such as a permission within a test that's an obligation.
5. A step that several clauses call for goes under the one that comes first in the checklist. So the
   conditions that many tests share are listed with the first of them. The step's reasons are still
   its shortlist's, and may run through another of those clauses.
6. Steps may call for one another in a circle, or a step for itself. If no clause outside the circle
   calls for any of them, the first in the draft keeps its place, with the rest under it.
7. Where a clause calls for steps that aren't straight under it, it names them as “Steps listed
   elsewhere”, in the draft's order, each with the clause that it's under, if any. It never names
   itself.
8. In Markdown, a step and its reasons are indented two spaces more than the clause that it's under,
   and “Steps listed elsewhere” is a line after the reasons, with no tick box. The spreadsheet has the
   same order, with the columns “Step of” and, last, “Steps listed elsewhere”. Words that it could take
   for a formula get an apostrophe in front.
9. The files are named by the product's ids. If the spreadsheet's name would have over 200 characters,
   both names are cut to 200, with “-etc” before the extension, so that they can be saved.

## What “Every product” counts

The screen is about the applied text, whatever is ticked, and says so if the editor holds another.
Every list, count and simplest product is what you'd get by choosing each product in turn and reading
its shortlist. Nothing is sampled. It leaves out the chooser and the map, which are about one product.

1. A product is one class with any set of features. The **simplest** of several has the fewest
   features, then the earliest class, then the earliest first feature, second feature and so on. The
   order is the applied text's, then the original's for what's been dropped.
2. Picking a simplest product chooses it, less any dropped feature, and opens the clause's reasons in
   the shortlist if the clause still exists. They close to the clause's row there. Back returns to the
   screen, with the focus on what was picked.
3. An amendment is compared with the original for the classes that both have, with the features of
   either. Classes and features are matched by id, and clauses by number. With no class in common
   there's nothing to compare.
   - A text ignores a feature that it lacks, even if it has a class with that id.
   - A clause that a text lacks is left out, even if it has a heading with that number. So a clause
     that's added or deleted is listed only if it applies to some product that's compared.
4. A product gains an obligation if a clause becomes one for it, and loses one if a clause stops being
   one. It can do both.
5. A clause is reworded if its words differ, and that alone changes no verdict. The number and kind
   of spaces between words don't matter. Joining two words does, as in “0.5W”, and so does adding or
   removing a reference's brackets. Notes, examples and headings are never listed.
6. Loose ends cover the applied text's own classes and features.
   - A clause **never has its full force** if no product has it as firmly as its own verb.
   - A reference **leads nowhere** for a product if its clause applies, but an exception on or over
     the target keeps that out, or the target is a clause whose own condition does. One clause's
     targets are listed in the order that they stand in the draft.
7. A loose end is new if the original, over its own products, has none of that kind with the same
   number or pair of numbers. So one that has only got worse isn't new. Nothing is new when there's
   nothing to compare.
8. A part with over a million products says that there are too many, and gives no figures. Each part
   is judged by itself.

The counting runs in a worker, as Wasm, which is fetched when the screen is first opened. If that
fails, the screen says so and offers to try again. Timed by hand in Chromium, an amended HD 4120 with
917,504 products takes under a second, and 20,000 clauses with 524,288 products take about six.

## Writing a draft

Each item is one line, and a condition belongs to the heading or the clause above it. In this draft, a
hub has the obligations 1.1 and A.1, a lamp has none, and both have the recommendation 1.2.

    draft T 1 | Lamps
    class lamp | Lamp | A short description
    class hub | Hub | A short description
    feature radio | Radio link | Its group in the chooser

    # 1 General
    1.1 The product shall pass [A.1].
      if hub or radio
      unless lamp and radio
    1.2 It should be marked ([see A]).
    NOTE This binds nobody, and nor does an EXAMPLE.
    # A Tests
      only by reference
    A.1 The product shall survive a drop.

The `draft` line is optional. An empty code or title is left out of the page's heading and the
checklist's, with its colon, and a draft with neither is called untitled. An annex with no title has
no colon either. A class or a feature needs a name that can be seen, and no two headings or clauses
can share a number.

A number in square brackets is a **reference**. With “see”, it's a **pointer**, which continues no
chain, calls for no step and is never a loose end. A number without brackets is plain text.

With several `if` lines, all have to hold. With several `unless` lines, any one is enough. Both name
the draft's classes and features, and can't depend on whether another clause applies. A product has
one class, so each class that's let off needs its own `unless` line.

The first mistake that's found, such as a reference to nothing, is refused with its line. So is
wording that could be listed wrongly, even where a person would see that it's harmless:

- **Verbs.** A clause uses just one of “shall”, “should” and “may”, in any case, though “May” is the
  month. A word like “must”, “has to” or “forbidden” needs a clause with “shall”.
- **Bans.** A “may” clause can have a word like “no”, “never” or “only” just in a phrase that begins
  with a word like “if” or “that”, and says when or to what the permission applies, as in “if no sound
  is kept” or “parts that are not live”. So “A product with no battery may omit the warning” is
  refused, and the way to write it is “A product that has no battery may omit the warning”. Where the
  phrase comes first, it has to end plainly, as in “If it needs no tool, the lid may”.
- **Notes and examples** need a line of their own. In a clause, those words have to be in small
  letters, straight after another word, with no colon or dash to follow. An aside such as “for
  example…” or “note that…” can't hold the verb, and a “shall” or a “should” can't be offered as a
  mere example. After one of those or “such as”, write a pointer and not a reference, and likewise
  before the words, as in “([see A.1], for example)”.
- **References** need “shall”, “should” or “may” in their own part of their sentence. A sentence is
  cut into parts at every semicolon, and before every “but”, “except” and “need not”, as whole words,
  in any case and spacing. Parentheses cut nothing. A pointer can stand anywhere. To let a product off
  a clause, use `unless`.
- **Ranges** would bring in only their ends, so name each clause, or their heading. A clause can't
  have two bracketed numbers with just “to”, “through”, a hyphen or a dash (“--” too) between them, in
  any case and spacing, unless both are pointers. Other ways of wording a range aren't recognized, so
  “between [2.1] and [2.3]” is accepted and leaves out 2.2.
- **Headings.** A section whose title speaks of notes, remarks or examples, or says “informative”,
  can have only NOTE and EXAMPLE lines. “Release notes” is an ordinary title. No title can say
  “shall”, “should” or “must”, since a heading is never listed.
- **Invisible characters,** such as a soft hyphen, could hide one of those words, and a soft line
  break could hide a clause in the line before it.

## The checks

### What's proved

These hold for any draft that the page accepts, and any product. They all leave two jobs to tests. One
is reading the outline: each heading's title, what stands under it, and which heading or clause each
`if`, `unless` and `only by reference` belongs to. The other is showing the answers: the sentences, the
screens, and writing the Markdown and the spreadsheet.

**Writing a draft.** The claims are on `parse`, in draft/parser.stet, and draft/specification.stet
defines their terms. They're about particular words, so they cover just this much of the rules. A word
is a run of the letters A to Z, so “début” counts as having a “but”.

- A line that begins with NOTE or EXAMPLE never becomes a clause, and one that begins with a clause's
  number always does, with all of its words.
- The rules on shared numbers and on “shall”, “should” and “must” in a title are kept, and an exception
  names only the draft's choices and at most one class.
- A clause refers to exactly the numbers that it has in square brackets, apart from pointers.
- **Verbs.** A clause is read as a “shall” exactly when it has that word, and the same goes for
  “should”. One that has “must” is never read as anything weaker.
- **Bans.** In a “may” clause, each no, not, never, neither, nor, none, nothing, nobody and cannot
  follows a word like “if” or “that”, with no “may”, comma or full stop in between.
- **Notes and examples.** No clause has “note” or “example” with a capital, or straight before a
  colon, or at the start, or after a full stop, a semicolon or an opening parenthesis. None has a
  reference after “example” or “e.g.”, unless a verb stands between the two. “Example” follows a
  reference only as “for example”, running straight on to another word.
- **References.** The rule is kept, where a sentence ends at a full stop, a space and a capital.
- **Ranges.** The rule is kept for “to”, “through”, “-”, “–” and “—”.
- **Headings.** No clause stands under a title, however far up, that has “example”, “examples” or
  “informative” in it, or that begins with “note” or “notes”.

**When a clause applies.** The claims are in rules/shortlist.stet, impact.stet and meaning.stet, which
defines a chain by rules 1 to 5.

- The shortlist keeps those rules: it has each clause that has a chain, once, as firmly as its firmest
  chain, and no other. The search always ends with an answer, whatever circles the references make.
- Their consequences are claimed too, in case the definition has a slip. For instance, only a “shall”
  can be an obligation, no clause is listed against an exception or its own conditions, and a section
  for other products is entered only by a reference from outside it.
- What a feature would add is exactly the obligations that the product has with it and doesn't have
  without it, each counted once. What it would lift is the reverse.

**What the reasons say.** The claims are in rules/grounds.stet and obstacles.stet, and in
reports/insights.stet and listing.stet.

- Rules 1 to 5 are kept, though it's only tested that a chain or a circle is a shortest one. Of rule
  6, it's proved that a feature that's offered gives the verdict that it promises.
- Each → is a real reference, each › goes from a heading to what's directly under it, and each choice
  that a chain names was made. If a listed clause is in a section for other products, its chain says so.
- A clause has something under “Why it doesn't apply” exactly when it has no chain.
- The verdict that's worked out for each clause, for the tabs and the map, is the shortlist's.

**The checklists.** The claims are in rules/ordering.stet and nesting.stet, and in app.stet and
views/downloads.stet.

- Each clause of the shortlist has exactly one row, with its own verdict and chain, and there are no
  other rows. The ordering always ends, whatever circles the steps make.
- Rules 3 to 5 are kept as far as this: a step is nested under the first row above it that calls for
  it, or else under none, and the rows under one clause, or under none, are in the draft's order.
- A clause's steps listed elsewhere are exactly those of rule 7, each once and in order.
- No file that the page saves has a name of over 200 bytes.

**Every product.** Products are judged in batches. The claims are in rules/sweep.stet, batch.stet and
lineup.stet.

- Each product gets just the verdict on each clause that its own shortlist gives, once the features
  that the text lacks are unticked.
- A reference is said to lead nowhere for exactly the products of rule 6, and its target is never on
  such a product's shortlist.
- Judging a batch always ends, whatever circles the references make.
- The number of products is the classes times the sets of features, and it's refused exactly when
  that's over a million.

### What's only tested

These are tested on generated drafts, which are full of circles:

- A sound draft is accepted, with its outline as it was written, and no text makes the parser panic.
- The shortlist matches a slow model, the chain shown is a shortest one, and the lists' sections lose
  no clause.
- The sentences of a chain, of a softened clause and of an obstacle are true when they're read back.
- Striking out a clause's obstacles brings it in, and each of them is needed.
- The features that are offered to change a verdict are just those that would.
- Both checklists have just the shortlist, with the same order and the same callers. What calls for
  what matches a slow model, and their “Steps listed elsewhere” are read back against it.
- The lists, counts and simplest products of Every product match slow models, which read each product's
  shortlist in turn. The amendments reorder, add and drop choices too.

These are tested on wordings that are built from lists of parts:

- Neither the verb nor the references of an example bind, wherever it stands in its clause.
- A reference with a verb in its own part is accepted, “!” ends a sentence too, and each of Unicode's
  spaces counts as spacing in “need not”.
- Unicode's other dashes make a range too, and other words between two numbers don't.
- A “may” with a negative subject is refused.
- No invisible character hides a ban or passes for a name, no space passes for one either, and no kind
  of line break hides a clause.
- A search for a heading, as it's printed, finds the clauses under it.

These are tested on fixed cases:

- The parser makes its other refusals, such as of “only”, “has to”, “such as [A.1]” and “…ensures that
  no product may”, and accepts ordinary wordings.
- An exception is accepted whenever some product can meet it, for every list of three ids.
- The circle shown is a shortest one.
- A step moves down to a caller that's later in the draft, and a circle of steps begins with the right
  one. The nesting matches a slow model for every way that four steps can call for one another.
- The batches have each product once, from the simplest on, for up to ten features.
- Every product gives the right figures for amendments to HD 4120, marks new loose ends, and writes
  its report.
- The map, the search box, the address, amendments, the focus, the files' names and all that the page
  draws behave as described, and so do this file's two examples.

### What's checked as it runs

A class or a feature is looked up by its id each time that it's named, and an unknown one is a panic.
The parser and the address let none through, which is tested.

## The code

The page is written in Stet, whose pages are experimental.

    stet test       # runs the tests, some of them in Chromium
    stet prove      # proves the claims
    stet release    # writes the site to site/dist

The code is in site/src. The first three of these folders have no vars or views.

- **draft/** has HD 4120, the parser and its specification. The checks on a clause's words are in
  wording/, where checks.stet gives their order and flaws.stet their messages.
- **rules/** has the search for chains, their grounds, the checklists' order and the sweep over many
  products.
- **reports/** turns results into words, lists and shapes, with a folder for Every product.
- **state/** has what the page remembers and derives. Its one view is the editor's field, which has to
  be beside the text that it changes.
- **views/** draws the page.

The page uses Stet's look, icons, tabs, menus, dialog, toasts, tooltips, tree_view, code_view and
data_table. It leaves these parts:

- **panes,** since the page scrolls as one document, and its columns become sheets on a phone.
- **zoomable,** since the map is a thin strip that fits a desktop and only needs to slide on a phone.
- **diff_view,** since what matters in an amendment is which verdicts change, and a table shows that.
  Every product gives both wordings of a clause whole, as its report does, where diff_view merges them.
- **combobox and MultiSelect,** since every unticked feature has to stay in sight with its count.
- **shortcuts,** since the page has no commands that need keys of their own.
