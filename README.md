# Clauses That Apply to Us

A page that narrows a long draft standard to the clauses that bind one product, and says why each
does. Its draft, HD 4120, is made up and has 334 clauses. It runs in the browser, with no server.

- **Choose a class and tick features.** Each unticked feature shows how many obligations it would
  add, and how many it would lift. Point at one to see them on the map.
- **Pick a clause** for its full chain of reasons, or for what keeps it out.
- **Search** for words or numbers, each of which has to be in a clause or a heading over it. A heading
  as it's printed finds all that's under it. “Annex A”, in any case and with or without its colon,
  finds just the clauses under that annex and those whose words or headings say “Annex A”. “Annex”
  alone finds every annex's clauses too.
- **Export checklist** gives the whole shortlist as Markdown, or as CSV for a spreadsheet, with a
  test's steps under the clause that calls for it. The file is named by the product's ids. So that it can
  be saved, a long name is cut to 200 characters, with “-etc” before its extension.
- **Read the draft** shows all of it, with what doesn't apply faded.
- **Amend** lets you edit the draft, or paste your own, and see what changes for your product. A text
  that lacks one of your choices is judged for another product. Unless both counts are for yours, the
  page says whose the original's is.
- **Every product** shows what the applied amendment changes for all products, and the draft's loose
  ends. **Download report** gives that as Markdown.

Your choices are in the address, so a link shares them. Amendments stay in your browser, and don't
travel with a link. The editor can always go back to the text that you last applied. If that can't be
read, the page says why and shows the original. A browser that's killed may lose the last minute of
typing.

At any width, picking a clause by keyboard moves the focus to its reasons. Escape or the close button
shuts them, and puts the focus back, in sight, on the clause, question or number that opened them,
however far you've gone on inside them. If the clause has left the list, the focus goes to the list's
start. Ticking or typing never loses the focus to them. If you both open and close them by pointer,
the page doesn't scroll back.

It's written in Stet, whose pages are experimental. It has been tried only in Chromium.

    stet run --watch    # serves the page
    stet test           # runs the tests, some of them in Chromium
    stet prove          # proves the claims
    stet release        # writes the site to site/dist

## When a clause applies

The brief leaves this open, so these are the page's own rules.

1. A chain of reasons begins at a top section. It goes down through headings (›) and along
   references (→). The product has to meet every condition on it that a reference doesn't pass.
2. A reference passes the conditions of the headings above its target. That's how a coin cell brings
   a section for children's products to a leak sensor.
   - A reference to a heading passes that heading's own conditions too, even for a top section.
     Conditions under the heading still hold, on subheadings and on clauses.
   - A reference to a clause still needs that clause's own conditions.
   - A heading that's reached from its parent, or that begins a chain, needs its own conditions. So
     a section can't bring itself in by referring to itself: the chain has to come from outside.
   - Once a chain has come from outside, a reference from inside the section counts. If just 2.1 is
     brought in, and it says “shall meet [2]”, the rest of section 2 comes in.
3. An exception always wins. One on a heading covers all that's under it, even against a reference.
4. A chain is as firm as its weakest verb, and a clause takes its firmest chain. So a “shall” that's
   reached only through a “should” is listed as a recommendation, and says why.
   - A duty that comes with a permission stays a permission, even a “shall not”, with its line that
     says why. A draft that wants it to bind makes the option a feature.
5. A section that's “only by reference”, such as an annex of tests, starts no chain. A pointer such
   as “see 10” continues none.
6. A clause that's left out is blamed on each exception over it, and on each unmet condition or
   “only by reference” that no reference has passed. Only a clause that applies now counts as passing
   one. So a tick that brings in a new reference can get past several obstacles at once.
7. A clause's verb decides, even where its other words make a demand or set a limit. “It may be blue,
   and red is ruled out” and “It may draw at most 2 W” are permissions. What has to bind is written
   with “shall”.
8. Any reference that's accepted in a clause brings in its target, whatever the words around it say.
   So “It shall be blue and is exempt from [A.1]” brings A.1 in.

## How a checklist is ordered

A lab works down a checklist, so a test's steps come under the clause that calls for it. This is only
about the exports, and not the screens.

1. Obligations come first, then recommendations, then permissions.
2. A **step** is a clause that's “only by reference”, or stands under a heading that is, however far
   up. A listed clause **calls for** a listed step if both have the same verdict, and the clause
   refers to the step, or to a heading from which a chain can come down to it for this product. A
   pointer calls for nothing.
3. Straight after each clause and its line of reasons come the steps that it calls for, in the
   draft's order. A step that calls for further steps has those straight after it, in the same way.
4. Everything else stays under its verdict, in the draft's order. That includes a step that nothing
   calls for, such as a permission within a test that's an obligation.
5. No clause appears twice, as the brief requires. That leaves two cases, and these are the page's
   own rules for them.
   - A step that several clauses call for goes under the one that comes first in the checklist. So
     the conditions that many tests share are listed with the first of them. The step's reasons are
     still its shortlist's, and may run through another of those clauses.
   - Steps may call for one another in a circle, or a step for itself. If no clause outside the
     circle calls for any of them, the first in the draft keeps its place, with the rest under it.
6. In Markdown, a step and its line of reasons are indented two spaces more than the clause that it's
   under. The spreadsheet has the same order, and its column “Step of” names that clause.
7. Where a clause calls for steps that aren't straight under it, it names them in the draft's order,
   each with the clause that it's under, if any. It never names itself. In Markdown that's a line after
   its reasons, with no tick box, and in the spreadsheet it's the last column. Both are labeled “Steps
   listed elsewhere”. A clause of another verdict isn't called for, by rule 2, so it isn't named.

## What “Every product” counts

The screen is about the applied text, whatever is ticked, and says so if the editor holds another.
Every list, count and simplest product is what you'd get by choosing each product in turn and reading
its shortlist. Nothing is sampled. It leaves out the chooser and the map, which are about one product.

1. A product is one class with any set of features. The **simplest** of several has the fewest
   features, then the earliest class, then the earliest first feature, second feature and so on. The
   order is the applied text's, then the original's for what's been dropped.
2. Picking a simplest product chooses it, less any dropped feature, and opens the clause's reasons in
   the shortlist if the clause still exists. They close to the clause's row there. Back returns to the
   screen, with the focus on what was picked.
3. An amendment is compared with the original for the classes that both have, with the features of
   either. Classes and features are matched by id, and clauses by number. With no class in common
   there's nothing to compare.
   - A text ignores a feature that it lacks, even if it has a class with that id.
   - A clause that a text lacks is left out, even if it has a heading with that number. So a clause
     that's added or deleted is listed only if it applies to some product that's compared.
4. A product gains an obligation if a clause becomes one for it, and loses one if a clause stops being
   one. It can do both.
5. A clause is reworded if its words differ, and that alone changes no verdict. The number and kind
   of spaces between words don't matter. Joining two words does, as in “0.5W”, and so does adding or
   removing a reference's brackets. Notes, examples and headings are never listed.
6. Loose ends cover the applied text's own classes and features.
   - A clause **never has its full force** if no product has it as firmly as its own verb.
   - A reference **leads nowhere** for a product if its clause applies, but an exception on or over
     the target keeps that out, or the target is a clause whose own condition does. Pointers don't
     count. One clause's targets are listed in the order that they stand in the draft.
7. A loose end is new if the original, over its own products, has none of that kind with the same
   number or pair of numbers. So one that has only got worse isn't new. Nothing is new when there's
   nothing to compare.
8. A part with over a million products says that there are too many, and gives no figures. Each part
   is judged by itself.

The counting runs in a worker, as Wasm, which is fetched when the screen is first opened. If that
fails, the screen says so and offers to try again. Timed by hand in Chromium, an amended HD 4120 with
917,504 products takes under a second, and 20,000 clauses with 524,288 products take about six.

## What's proved

These hold for any draft that the page accepts, and any product. They all leave two jobs to tests:

- **Reading the outline:** each heading's title, what stands under it, and which heading or clause
  each `if`, `unless` and `only by reference` belongs to. The proofs take those as they were read.
- **Showing the answers:** the sentences, the screens, and writing the Markdown and the spreadsheet.

### Reading a draft

The claims are on `parse`, in site/src/draft/parser.stet, and specification.stet defines their terms.

- A line that begins with NOTE or EXAMPLE never becomes a clause. A line that begins with a clause's
  number always does, with all of its words. No two headings or clauses share a number.
- No clause stands under a heading, however far up, that has “example”, “examples” or “informative”
  in its title, or that begins with “note” or “notes”.
- No heading has “shall”, “should” or “must”, so none hides a requirement in those words.
- No clause has “note” or “example” as a label: with a capital, or straight before a colon, or at
  the start, or after a full stop, a semicolon or an opening parenthesis.
- No clause has a reference after “example” or “e.g.”, unless “shall”, “should” or “may” stands
  between the two, and the month of May doesn't count. “Example” can follow a reference only as “for
  example”, running straight on to another word.
- Each of a clause's references has one of those verbs in its own part of its sentence. Here a
  sentence ends at a full stop, a space and a capital. It's cut into parts at each semicolon, and
  before each “but”, “except” and “need not”, in any case and spacing.
- A clause is read as a “shall” exactly when it has that word, in any case, and the same goes for
  “should”. One that has “must” is never read as anything weaker.
- In a clause that's read as a “may”, each no, not, never, neither, nor, none, nothing, nobody and
  cannot follows a word like “if” or “that”, with no “may”, comma or full stop in between. So “may
  never” and a clause that begins “No product may” are refused, however they're spaced.
- A clause refers to exactly the numbers that it has in square brackets, apart from pointers.
- No clause has two of those numbers with just “to”, “through”, “-”, “–” or “—” between them, in any
  case and spacing, unless both are pointers.
- No exception names two different classes, or a choice that the draft lacks.

These proofs are about those words, and not about English. An example that's called an “illustration”
gets past them, and so does the wording in rules 7 and 8 of “When a clause applies”. A word is a run
of the letters A to Z, so “début” counts as having a “but”.

### The shortlist

The claims are in rules/shortlist.stet, impact.stet and meaning.stet, which also defines a chain.

- Every clause on the shortlist has a chain of reasons that the product's choices satisfy.
- No clause that has a chain is missed, or listed as weaker than its firmest chain.
- If a listed clause refers to a heading, each clause directly under that heading is listed too,
  unless an exception, its own condition or its own “only by reference” keeps it out. It's at least
  as firm as the weaker of the referring clause's listing and its own verb.
- Notes and examples are never listed, and are never a link in a chain.
- Only a “shall” clause can be an obligation, and a “may” clause is only ever a permission. No clause
  is listed against an exception.
- No clause is listed against its own conditions. If one is listed under a heading whose conditions
  aren't met, its chain entered that section by a reference from outside it.
- A clause is listed once, however many references reach it.
- The search always ends with an answer, whatever circles the references make.
- What a feature would add is exactly the obligations that the product has with it and doesn't have
  without it, each counted once. What it would lift is the reverse.

### The reasons

The claims are in rules/grounds.stet and obstacles.stet, and in reports/insights.stet and
listing.stet.

- In a chain, each → is a real reference, and each › goes from a heading to what's directly under it.
- The choices that a chain names were all made, and are enough: any product with those choices has
  the same chain, unless an exception lets it off. They may not all be needed.
- A reference is said to reach into exactly those sections at or over its target whose conditions
  aren't met. If a listed clause stands in such a section, its chain says so.
- A clause has something under “Why it doesn't apply” exactly when it has no chain. What's blamed is
  just what rule 6 of “When a clause applies” says, so never a condition that a reference has passed.
- A clause is “also reached from” exactly the listed clauses, off its chain, that refer to it or to a
  heading from which a chain can come down to it. One of those may itself be listed only because of
  this clause.
- A clause is said to be in a circle exactly when a chain can lead from it back to itself for this
  product, and the circle that's shown is such a way back.
- A feature that's offered under “What would change that” gives the verdict that it promises. That
  every such feature is offered is only tested.
- The verdict that's worked out for each clause, for the tabs and the map, is the shortlist's.

### The checklist's order

The claims are in rules/ordering.stet and nesting.stet.

- Each clause of the shortlist has exactly one row, with its own verdict and chain, and there are no
  other rows. The ordering always ends, whatever circles the steps make.
- A step is under the first row above it that calls for it. If no row above it does, it's under none.
- A step is one level under its caller, and only that caller's other steps, and theirs, come between.
- One clause's steps are in the draft's order, and so are a verdict's rows that are under no clause.
- A clause's steps listed elsewhere are exactly those that it calls for and that aren't straight under
  it, itself aside. Each comes once, in the draft's order.

It's only tested that a step moves down to a caller that's later in the draft, and that a circle of
steps begins with the right one.

### Downloads

The claims are in app.stet and views/downloads.stet.

- No file is given a name of over 200 bytes, whatever the draft's ids are. What's in the name is only
  tested.

### Every product

Products are judged in batches. How each product is judged is proved, but the screen's lists and
counts are only tested. That includes putting each product in just one batch, comparing the two texts,
and finding the simplest. The claims are in rules/sweep.stet, batch.stet and lineup.stet.

- Each product gets just the verdict on each clause that its own shortlist gives, once the features
  that the text lacks are unticked.
- A reference is said to lead nowhere for exactly the products of rule 6 under “What ‘Every product’
  counts”, and its target is never on such a product's shortlist.
- Judging a batch always ends, whatever circles the references make.
- The number of products is the classes times the sets of features, and it's refused exactly when
  that's over a million.

## What's only tested

On generated drafts, which are full of circles:

- That a sound draft is accepted, and that each heading, `if`, `unless` and `only by reference` is
  attached to the right entry.
- That the shortlist matches a slow model, and that the chain shown is a shortest one.
- The sentences of a chain, of a softened clause and of an obstacle, which are read back and checked
  against the draft.
- That striking out a clause's obstacles brings it in, and that each of them is needed.
- That the features offered to change a verdict are just those that would.
- That both checklists have just the shortlist, with the same order and the same callers, and that
  what calls for what matches a slow model. Their “Steps listed elsewhere” are read back against it.
- That the lists' sections lose no clause.
- That no text makes the parser panic.
- That the lists, counts and simplest products of Every product match slow models, which choose each
  product in turn and read its shortlist. The amendments reorder, add and drop choices too.

On wordings that are built from lists of parts:

- That neither the verb nor the references of an example bind, wherever it stands in its clause.
- That a reference with a verb in its own part is accepted, and that “!” ends a sentence too.
- That each of Unicode's spaces counts as spacing in “need not”.
- That Unicode's other dashes make a range too, and that other words between two numbers don't.
- That a “may” with a negative subject is refused.
- That no invisible character hides a ban, and no kind of line break hides a clause.
- That no space or invisible character passes for the name of a class or a feature.
- That a search for a heading, as it's printed, finds the clauses under it.

On fixed cases:

- The parser's other refusals under “Writing a draft”, such as “only”, “has to”, “such as [A.1]” and
  “…ensures that no product may”, and the ordinary wordings that it has to accept.
- That an exception is accepted whenever some product can meet it, for every list of three ids.
- That the circle shown is a shortest one.
- That the nesting of steps matches a slow model, for every way that four can call for one another.
- That the batches have each product once, from the simplest on, for up to ten features.
- Every product's figures for amendments to HD 4120, its marks on new loose ends, and its report.
- The map, the search box, the address, amendments, the focus, and all that the page draws.

## What's checked as it runs

A class or a feature is looked up by its id each time that it's named, and an unknown one is a panic.
The parser and the address let none through, which is tested.

## Writing a draft

Each item is one line. A condition belongs to the heading or the clause above it.

    draft T 1 | Lamps
    class lamp | Lamp | A short description
    class hub | Hub | A short description
    feature radio | Radio link | Its group in the chooser

    # 1 General
    1.1 The product shall pass [A.1].
      if hub or radio
      unless lamp and radio
    1.2 It should be marked ([see A]).
    NOTE This binds nobody, and nor does an EXAMPLE.
    # A Tests
      only by reference
    A.1 The product shall survive a drop.

The `draft` line is optional. An empty code or title is left out of the page's heading and the
checklist's, with its colon, and a draft with neither is called untitled. An annex with no title has
no colon either. A class or a feature needs a name that can be seen.

With several `if` lines, all have to hold. With several `unless` lines, any one is enough. Both name
classes and features, and can't depend on whether another clause applies. A product has one class, so
each class that's let off needs its own `unless` line.

A mistake, such as a reference to nothing or two classes in one `unless`, is refused with its line. So
is wording that could be listed wrongly, even where a person would see that it's harmless:

- **Verbs.** A clause uses just one of “shall”, “should” and “may”, in any case, though “May” is the
  month. A word like “must”, “has to” or “forbidden” needs a clause with “shall”.
- **Bans.** A “may” clause can have a word like “no”, “never” or “only” just in a phrase that begins
  with a word like “if” or “that”, and says when or to what the permission applies, as in “if no sound
  is kept” or “parts that are not live”. So “A product with no battery may omit the warning” is
  refused, and the way to write it is “A product that has no battery may omit the warning”. Where the
  phrase comes first, it has to end plainly, as in “If it needs no tool, the lid may”.
- **Notes and examples** need a line of their own. In a clause, those words have to be in small
  letters, straight after another word, with no colon or dash to follow. An aside such as “for
  example…” or “note that…” can't hold the verb, and a “shall” or a “should” can't be offered as a
  mere example. After one of those or “such as”, write a pointer and
  not a reference, and likewise before the words, as in “([see A.1], for example)”.
- **References** need “shall”, “should” or “may” in their own part of their sentence. A sentence is
  cut into parts at every semicolon, and before every “but”, “except” and “need not”, as whole words,
  in any case and spacing. Parentheses cut nothing. If a reference isn't meant to bind, write a
  pointer, which can stand anywhere. To let a product off a clause, use `unless`.
- **Ranges** would bring in only their ends, so name each clause, or their heading. A clause can't
  have two bracketed numbers with just “to”, “through”, a hyphen or a dash (“--” too) between them, in
  any case and spacing, unless both are pointers. Other ways of wording a range aren't recognized, so
  “between [2.1] and [2.3]” is accepted and leaves out 2.2. A number without brackets is plain text,
  and brings in nothing.
- **Headings.** A section whose title speaks of notes, remarks or examples, or says “informative”,
  can have only NOTE and EXAMPLE lines. “Release notes” is an ordinary title. No title can say
  “shall”, “should” or “must”, since a heading is never listed.
- **Invisible characters,** such as a soft hyphen, could hide one of those words, and a soft line
  break could hide a clause in the line before it.

## The code

In site/src, rules/ has the search, its grounds, the checklist's order and the sweep over many
products, draft/ has the text and its parser, and reports/ turns results into words, lists and shapes.
None of those has a var or a view. state/ has what the page remembers and derives, and views/ draws it.

The page uses Stet's look, icons, tabs, menus, dialog, toasts, tooltips, tree_view, code_view and
data_table. It leaves these parts:

- **panes,** since the page scrolls as one document, and its columns become sheets on a phone.
- **zoomable,** since the map is a thin strip that fits a desktop and only needs to slide on a phone.
- **diff_view,** since what matters in an amendment is which verdicts change, and a table shows that.
  Every product gives both wordings of a clause whole, as its report does, where diff_view merges them.
- **combobox and MultiSelect,** since every unticked feature has to stay in sight with its count.
- **shortcuts,** since the page has no commands that need keys of their own.
