# Notes

## Open questions about the spec
None.

## Rules that must always hold
1. Joining the pieces gives back my text exactly, running headers included, however I split it.
2. No clause is renumbered. Each label and term in a path is spelled as it is in my text.
3. Within the lookahead, an outline with unbroken numbering beats one with gaps, inside a definition
   or around it.
4. A choice that the lookahead limit forced, also about a list of exhibits or a mention of clauses or
   parts, is marked uncertain.
5. I'm warned about each skipped or repeated number, also among one schedule's annexes, and inside a
   definition or around it.
6. A reference that happens to start a line doesn't become a clause.
7. A page break in mid-sentence never turns a plain reference into a clause.
8. A definition's items are cited under its own term, and never another's.
9. I'm warned whenever one clause has two definitions of a term.
10. An inserted clause is spelled as in my text, and its subclauses are cited under it.

## Other rules
Choices
- The lookahead counts labels, including doubtful ones, and not terms, lines or bytes.
- A tie that no later label can settle, as when (h) and (i) end a section, isn't uncertain. The label
  continues the innermost list that it can, or after a colon starts one.
- But a label that could be the next of two open lists in one style, a definition's included,
  continues the outer one if the text before it ends in a full stop, break or no break. A label
  within the lookahead outranks that. Of three such lists, it continues the outermost.
- Each label of a wrapped list with no punctuation is doubtful, and so uncertain where a limit
  forces it. A doubtful annex stays in doubt while a later one could carry on from it.
- A list that starts again gets a warning, as each definition's (a) does with that option off. So
  does a list of headings that starts again after a heading of another kind, though that doesn't
  count against an outline when a doubtful marker is judged.

Labels
- A line ends with LF, CR LF or CR. Indentation is ignored, and belongs to the label's piece.
- A label starts a line. A list's first item may also follow its parent's label or caption, as in
  "2.1 Loans. (a) The". No other item inside a line is a clause.
- A heading's number may be in words, up to Ninety-Nine, and may have a colon after it.
- The number of an exhibit, or its like, may be in straight or curly double quotes. The citation
  keeps them, and Exhibit “A” has the same number as Exhibit A.
- A label may run straight into an opening quote, or a word of three letters or more that starts
  with a capital. It's then read as it is with a space. "www.Acme" isn't split, and "2.1AThe" is
  2.1A.
- A hyphen or an en dash straight after a heading's number is read as an em dash is, if the next
  word starts with a capital, has three letters or more and isn't a Roman numeral. A space may come
  before that word. The hyphen of Twenty-One or Twenty-First is inside the number, and that of
  "Article Twenty One-Time Fees" inside the title.
- Labels such as (2A), 2AA., (ab) and Exhibit A-1 are text with a warning, unless they're plain
  references or entries in a table of contents. They don't count towards the lookahead.
- Labels behind a bullet or a border are text.
- A table of contents is text, with no warnings. It runs from the first "Contents" title to a full
  sentence, to where its first entry comes again, or to the first party or recital. A page's own
  number doesn't end it. The first entry is known again by its number, or if it has a page number,
  by its title.
- A full sentence has 50 bytes or more, and ends in a full stop, colon or semicolon. A line of 50
  bytes or more that ends in no page number runs on into the next, unless that starts with a label,
  or follows a break and doesn't start in lower case. A sentence that starts with a label only counts
  if it's prose, which is to have a lower-case word of five letters or more.
- The table ends before the sentence's first line, unless that looks like its last entry: it has a
  later number or names an exhibit, could end a title, and has a capital or a quote under it.
- Once the clauses have begun, and until an exhibit does, a "Contents" title only counts if the next
  label is a first number with a page number after it.
- A line with dots that lead to a page number, which has up to three digits, is text. But outside a
  table of contents, an item in brackets is a label if it's the next of an open list, skips one or
  two of its numbers, or starts a list after a colon.
- The first party or recital is a (1) or (A) with no page number, unless it's under 50 bytes and
  straight under an entry that has none either. After a line such as "Parties", "BETWEEN:" or
  "RECITALS", it's any (1) or (A), or the first item of any other list if it has no page number.

References
- A marker is text, with no warning, where the words make that plain: "under clause / 4.2", "thirty /
  (30) days", "set out in / (b) above", "Section 4.2 survives".
- A short title such as "Scope of this Part" leads to no reference, if a capital or a quote follows
  the marker. After a plural, as in "the supply of parts", a marker is only a plain reference if
  another may follow it, as in "clauses / 1.2 and".
- A line of prose that has 50 bytes or more, counting its labels and caption, is never a title. The
  marker after it is read as it is after a longer line.
- A heading in capitals with its line to itself and no closing punctuation is never a reference.
- Nor is a heading's first subsection, straight under a title of less than 50 bytes, if a capital or
  a quote follows the marker. Under Section 2 that's 2.1, (a) or 1., and under 2. it's only 2.1.
- After ", or" or ", and", the next item of an open list is a label though it begins like a
  reference, as "(b) of the covenants" does. That doesn't apply if the line stops in a list of
  references, or before "above", "below", "hereof" and its like, "and (c)" or "to (d)". It's
  doubtful, so it gives way to a later label with its number.
- Digits in brackets repeat a number in words only if they equal all of it, so "(2)" after "phase
  one" is like any other marker in mid-sentence.
- After a line of 50 bytes or more that stops in mid-sentence, break or no break, a bare or decimal
  number with no closing full stop is text if it's followed by days, business days, working days,
  weeks, months, years, per cent or percent, in any case. So, anywhere, is a phone number of the
  form (212) 555-0100. Neither gets a warning. For this rule, a line that ends in a semicolon
  doesn't stop in mid-sentence, but one that ends in "; and" or "; or" does.
- A break is any run of blank lines, form feeds and lines that hold only a page number ("12",
  "- 12 -", "Page 12", "Page 12 of 40", in any case). One with a page number or a form feed may also
  hold up to three lines of running header or footer. Such a line is under 50 bytes, starts with a
  capital and no marker, and doesn't end in a full stop, colon, semicolon or comma.
- If the line before a break stops in mid-sentence and has 50 bytes or more, counting its label but
  not the space around it, a marker that would be text with no warning on the next line is that
  after the break too. If that line stops in a list of references, any marker is read as it is with
  no break. Any other marker after a break is read as it is after a full stop, though a colon before
  the break still announces its list.
- A line that passes for a header may be real text. So it still leads to a reference straight under
  it, unless it's just a name such as "Services Schedule", and "BACKGROUND" still ends the parties.
- A marker is doubtful if it's in mid-sentence, is a bare number, or is 1000 or more. It's a label
  if it fits the numbering, though one alone doesn't start a list unless a colon announced it. As a
  label it isn't flagged. Otherwise it stays in the text with a warning.
- A lone price such as 2.50 after a finished line is a clause, with a warning if it doesn't fit.
- Straight under an unpunctuated label of its own list, a marker isn't doubtful, unless that line
  stops in a list of references, as in "clauses 4.1 and".
- If a doubtful 2 stays in the text and the first dotted label comes next as 2.1, that starts late.
- An initial (J. Smith), or a marker after a semicolon, stays in the text with a warning if it would
  be the only item of a list that starts late.

Lists inside a sentence
- A marker in mid-sentence is text, with no warning, if the item just before it stands as text
  inside a line of the same sentence, or the item just after it stands later on its own line. The
  next item of an open list of clauses is never text for this reason, unless that list is around a
  definition whose sentence the item carries on. Then it's text unless later labels need it.
- A marker after a semicolon is in mid-sentence. So is one after an unpunctuated line that has 50
  bytes or more, or has an item inside it. One after a colon isn't, and begins afresh.
- An item is written like (ii) or ii). A reference isn't one: "clause (ii)", "clauses (a) and (c)",
  "4.2(b)", "(b) above", "two (2)". An (i) that's followed by (ii) isn't the item before (j).
- An item that's text at the start of a line counts for the next one too, unless its list began as
  clauses, as where (a) and (b) share a line and (c) and (d) each start one.

Lists of exhibits
- Lines that name an exhibit, schedule, annex, appendix or attachment stay in their clause, each with
  a warning, if the first other label after them is the next number of a list that was open before
  them. 3.1 counts as next after 3.
- They're headings if that label could also start a list, as 1.1 and (i) can, and 2.1 can under
  Schedule 2. So is one with a later number than the open heading of its kind, unless it's in a list
  that began at an earlier number.
- A doubtful marker, such as "3 High Street", counts as that label if it's the next number and the
  label after it doesn't rule that out, or if it starts a list that's announced or goes on.
- A later gap can't make a listed exhibit a heading: rule 3 only compares the labels that are left.
- If the lookahead ends before that label, the lines are headings, and all are marked uncertain.

Mentions of clauses and parts
- Inside a clause that's numbered like 3. or 1.1, take a run of lines that start with the label of a
  clause, section, article, chapter or part, and would close that clause. If it follows a colon or
  ends in a full stop, it's judged as a list of exhibits is, with the same warnings, exceptions and
  uncertainty.
- A run goes on over a break, and any line of it may be the one with the full stop. A heading that's
  due isn't part of it, unless it's in a list that began at an earlier number.
- Exhibits and later mentions don't count as the label after it. 2.1 can start a list under Article
  II or Article Two.
- "Section 1.1" is numbered like 1.1. But inside it, another label of that shape is only a mention
  after a colon, and a list of those ends at its first full stop.
- "Clause 1.2" straight after clause 1.1 is a label, unless that would make a break of the next one.
- A heading that could begin a run waits for the next line of text, even with a lookahead of 0.

Nesting
- A list starts at 0 or 1, at (aa), or after a colon at (x). (aa) also follows (z).
- A style that's already open starts a sublist only after a colon, only once more, and not straight
  under itself.
- Schedules and exhibits hold annexes, appendices and attachments. Any of those hold parts, which
  hold chapters, then articles, then sections or clauses. A heading closes whatever it can't be
  inside.
- Annexes and their like may start again under the next schedule or exhibit, or carry on from the
  latest of their kind, whatever has come between.
- Numbers and headings may carry on under the next heading, as in Part A, 1, 2, Part B, 3.
- 3.1 may follow 2.4 with no warning, unless there was a 2. or an Article II, and no successor to it.
  A new part or schedule between them doesn't change that, unless its own number is 3.
- 2.0 means 2. Schedule 4.2 is named after a clause, so it skips nothing.
- Before the first numbered clause, a line such as "BACKGROUND" or "NOW, THEREFORE" ends the list of
  parties or recitals. Without one, 1. still ends a (1) or (A) list, unless that list goes on later.
  "Agreement" or "Terms and Conditions" in mid-sentence is only such a line if it's in capitals.
- A list A., B. ends wherever (A), (B) would, if it begins after a line that introduces parties or
  recitals, with no heading or line such as "AGREED TERMS" between them.

Inserted clauses
- An inserted number has one capital straight after its digits: 2A., 2A, 2.1A, Section 2A, Schedule
  2A. Any number of a dotted label may be one, as in 2A.1 and 2A.1B. 2A.0 and 2.0A mean 2A.
- It's the sibling of the clause that it's named after, and is cited with its letter. Its numbers
  are those of its digits.
- 2A is due after 2 and its subclauses, and 2B after 2A, wherever 3 would be. Those get no warning.
  Any other gets one, apart from a heading that's named after a clause, as Schedule 4.2A is.
- It stands outside the count: 3 follows 2 whichever inserted siblings come between them, and in "1,
  2A, 3" it skips a number.
- For its subclauses it's a number of its own. 2A.1 is to 2A. or Section 2A as 3.1 is to 3. or
  Section 3, and 2.2 goes back from 2A.
- The words around it are read as they are around any number, so a bare one is doubtful.

Terms, unless `cites_definitions` is off
- A term is up to 80 bytes in straight or curly double quotes, or up to six capitalized words, which
  of, and, in, to or for may join. This, That and It aren't terms.
- A line that starts with a term starts a definition if the term is quoted and "means", "mean",
  "meaning" or "includes" comes later on the line, or if it's unquoted and "means" or "has the
  meaning" comes next. Those are whole words in lower case.
- At any depth inside a clause whose label's line has "definitions" or "defined terms", in any case,
  it's enough that the term is quoted or a colon comes next. A title on a line of its own doesn't
  count.
- Such a line stays text, with a warning, if it passes for a running header, or is a reference such
  as "set out in / Exhibit A: Site". So it does after a line of 50 bytes or more that stops in
  mid-sentence, break or no break, unless that line looks like a definition too, or ends in ";", ";
  and" or "; or".
- A term after a label changes nothing. Nor does one in a table of contents.
- A definition belongs to the clause that it stands in, or is at the top if there's none. One that
  starts inside another, however deep, ends that and becomes its sibling.
- A term has no number. It's cited as written, with its quotes and without its colon.
- A term that its clause has already defined gets a warning with the line of the first. Quotes and
  the kind of space or apostrophe don't matter, but case does.
- Terms don't settle a list of exhibits.

Lists in a definition
- A list that starts under a definition is inside it, and starts afresh in any style. But one such
  as 1., A. or 1.1.1 is inside only straight after a colon.
- Dotted numbers may also carry on from an earlier definition's in the same clause. With no colon
  they do so outside the definition. A 1.2 after a definition's 1.1.2 is always outside it. Whole
  numbers don't carry on.
- A number of 1000 or more isn't doubtful if it's the next inside a definition.
- A heading ends the definition, and so does a label that continues a list around it. Where a label
  could belong inside or outside, later labels settle it. If it's unbroken in one place, the other
  only wins if the next 16 labels even the score.
- Before the first numbered clause, a list after a line such as "BACKGROUND" isn't inside a
  definition, and a definition after one isn't under the last party or recital.
