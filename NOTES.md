# Notes

## Open questions about the spec
None.

## Rules that must always hold
1. Joining the pieces gives back my text exactly, running headers included, however I split it.
2. No clause is renumbered. Each label and term in a path is spelled as it is in my text.
3. Within the lookahead, an outline with unbroken numbering beats one with gaps, inside a definition
   or around it.
4. A choice that the lookahead limit forced, also about a list of exhibits or a mention of clauses or
   parts, is marked uncertain.
5. I'm warned about each skipped or repeated number, also among one schedule's annexes, and inside a
   definition or around it.
6. A reference that happens to start a line doesn't become a clause, and a page break in
   mid-sentence never turns a plain one into a clause.
7. An inserted clause's subclauses are cited under it.
8. A definition's items are cited under its own term, and never another's.
9. I'm warned whenever one clause has two definitions of a term.

## Other rules
Lines and breaks
- A line ends with LF, CR LF or CR. Indentation is ignored, and belongs to the label's piece.
- A line is long if it has 50 bytes or more, counting its labels and caption but not the space around
  it, and otherwise it's short. It's prose if it has a lower-case word of five letters or more. A
  hyphen doesn't split a word, so "Non-compete" isn't one.
- A break is any run of blank lines, form feeds and lines that hold only a page number ("12",
  "- 12 -", "Page 12", "Page 12 of 40", in any case).
- A break with a page number or a form feed may also hold up to three lines of running header or
  footer. Each is short, starts with a capital and no marker, and doesn't end in a full stop, colon,
  semicolon or comma. Of four or more such lines, none is a header.
- A header still leads to a reference straight under it, unless it's just a name such as "Services
  Schedule", and "BACKGROUND" still ends the parties.
- After a long line that stops in mid-sentence, a plain reference stays one across a break. If the
  line stops in a list of references, any marker is read as it is with no break. Any other marker
  after a break is read as it is after a full stop, though a colon still announces its list.

Labels
- A label starts a line. A list's first item may also follow its parent's label or caption, as in
  "2.1 Loans. (a) The". No other item inside a line is a clause.
- A heading's number may be in words, up to Ninety-Nine, and may have a colon after it. A bare
  number needs a capital after it. 2.0 means 2, and 2A.0 and 2.0A mean 2A.
- "Exhibit" here includes a schedule, an annex, an appendix and an attachment. Its number may be in
  straight or curly double quotes, which the citation keeps and which don't change the number.
- A label may run straight into an opening quote, or a word of three letters or more that starts
  with a capital. "www.Acme" isn't split, and "2.1AThe" is 2.1A.
- A hyphen or an en dash straight after a heading's number is read as an em dash is, if the next
  word starts with a capital, has three letters or more and isn't a Roman numeral. A space may come
  before that word. The hyphen of Twenty-One or Twenty-First is inside the number, and that of
  "Article Twenty One-Time Fees" inside the title.
- A label that isn't read, such as (2A), doesn't count towards the lookahead, and has no warning if
  it's a plain reference or an entry in a table of contents.

References and doubtful markers
- A marker is text, with no warning, where the words make that plain: "under clause / 4.2", "set out
  in / (b) above", "Section 4.2 survives". So are digits in brackets that equal all of a number in
  words before them, as in "thirty / (30) days".
- A list of references needs a plural, as in "clauses 4.1, 4.2, or". After a plural alone, a marker
  is only a plain reference if another may follow it, as in "clauses / 1.2 and".
- A short title such as "Scope of this Part" leads to no reference, if a capital or a quote follows
  the marker. A long line of prose is never a title. Any other is measured without its labels.
- A heading in capitals with its line to itself and no closing punctuation is never a reference.
- Nor is a heading's first subsection, if a capital or a quote follows it, and it's straight under a
  short title that doesn't read as a sentence, as "Subject to" does. Under Section 2 that's 2.1, (a)
  or 1., and under 2. it's only 2.1.
- After ", or" or ", and", the next item of an open list is a doubtful label though it begins like a
  reference. That doesn't apply if the line stops in a list of references, or before "above",
  "below", "hereof" and its like, "and (c)" or "to (d)".
- A bare or decimal number with no closing full stop is plain text before days, business days,
  working days, weeks, months, years, per cent or percent, in any case, if it follows a long line
  that stops in mid-sentence and not at a semicolon, break or no break.
- A marker is doubtful if it's in mid-sentence, is a bare number, or is 1000 or more. It's a label
  if it fits the numbering, though one alone doesn't start a list unless a colon announced it. As a
  label it isn't flagged. Otherwise it stays in the text with a warning.
- Straight under an unpunctuated label of its own list, a marker isn't doubtful, unless that line
  stops in a list of references. Nor is a number of 1000 or more that's next inside a definition.
- A doubtful annex stays in doubt while a later one could carry on from it.
- If a doubtful 2 stays in the text and the first dotted label comes next as 2.1, that starts late.
- An initial (J. Smith), or a marker after a semicolon, stays in the text with a warning if it would
  be the only item of a list that starts late.

Lists inside a sentence
- A marker in mid-sentence is text, with no warning, if the item just before it stands as text
  inside a line of the same sentence, or the item just after it stands later on its own line. The
  next item of an open list of clauses is never text for this reason, unless that list is around a
  definition whose sentence the item carries on. Then it's text unless later labels need it.
- A marker after a semicolon is in mid-sentence. So is one after an unpunctuated line that's long,
  or has an item inside it.
- An item is written like (ii) or ii). A reference isn't one: "clause (ii)", "clauses (a) and (c)",
  "4.2(b)", "(b) above", "two (2)". An (i) that's followed by (ii) isn't the item before (j).
- An item that's text at the start of a line counts for the next one too, unless its list began as
  clauses, as where (a) and (b) share a line and (c) and (d) each start one.

Tables of contents
- A table of contents is text, with no warnings. It runs from the first "Contents" title to a full
  sentence, to where its first entry comes again, or to the first party or recital. A page's own
  number doesn't end it. The first entry is known again by its number, or if it has a page number,
  by its title.
- Once the clauses have begun, and until an exhibit does, the title only counts if the next label is
  a first number with a page number after it.
- A full sentence has 50 bytes or more, and ends in a full stop, colon or semicolon. A long line that
  ends in no page number runs on into the next, unless that starts with a label, or follows a break
  and doesn't start in lower case. A sentence that starts with a label only counts if it's prose.
- The table ends before the sentence's first line, unless that looks like its last entry: it has a
  later number or names an exhibit, doesn't end with a comma or a word such as "the", and has a
  capital or a quote under it.
- The first party or recital is a (1) or (A) with no page number. After a line such as "Parties",
  it's any (1) or (A), or the first item of any other list if it has no page number.
- A line whose dots lead to a number of up to three digits is text. But outside a table, an item in
  brackets is a fee, and so a label, if it's the next of an open list, skips one or two of its
  numbers, or starts a list after a colon.

Lists of exhibits, and mentions of clauses
- Lines that name exhibits stay in their clause, each with a warning, if the first other label after
  them is the next number of a list that was open before them. 3.1 counts as next after 3, and terms
  don't count.
- So does a run of lines that each name a clause, section, article, chapter or part, if it follows a
  colon or ends in a full stop, and would close a clause that's numbered like 3., 1.1 or Section 1.1.
  The run goes on over a break, and any of its lines may have the full stop. Exhibits and later
  mentions don't count as the label after it.
- That label mustn't be one that could start a list under them, as 1.1 and (i) can, and 2.1 can under
  Schedule 2, Article II or Article Two.
- A doubtful marker, such as "3 High Street", counts as that label if it's the next number and the
  label after it doesn't rule that out, or if it starts a list that's announced or goes on.
- A line with a later number than the open heading of its kind is a heading, unless it's in a list
  that began at an earlier number. If it's due, it ends a run of mentions before it.
- Inside a "Section 1.1", a list of mentions of that shape ends at its first full stop. "Clause 1.2"
  straight after clause 1.1 is a label, unless that would make a break of the next one.
- A later gap can't make a listed line a heading: rule 3 only compares the labels that are left.

Nesting
- A tie that no later label can settle, as when (h) and (i) end a section, isn't uncertain. The label
  continues the innermost list that it can, or after a colon starts one. But if it's the next of
  several lists in one style, a definition's included, it continues the outermost after a full stop,
  break or no break.
- A list starts at 0 or 1, at (aa), or after a colon at (x). (aa) also follows (z).
- A style that's already open starts a sublist only after a colon, only once more, and not straight
  under itself. Any other list that starts again gets a warning, as each definition's (a) does with
  that option off. So does a list of headings that starts again after a heading of another kind,
  though that doesn't count against an outline when a doubtful marker is judged.
- Schedules and exhibits proper hold annexes, appendices and attachments. Any of those hold parts,
  which hold chapters, then articles, then sections or clauses. A heading closes whatever it can't be
  inside.
- Numbers and headings may carry on under the next heading, as in Part A, 1, 2, Part B, 3. Annexes
  and their like may start again under the next schedule, or carry on from the latest of their kind,
  whatever has come between.
- 3.1 may follow 2.4 with no warning, unless there was a 2. or an Article II, and no successor to it.
  A new part or schedule between them doesn't change that, unless its own number is 3.
- Schedule 4.2 and Schedule 4.2A are named after clauses, so they skip nothing.

Parties and recitals
- Before the first numbered clause, a line such as "BACKGROUND" or "NOW, THEREFORE" ends the list of
  parties or recitals, and any definition among them. "Agreement" or "Terms and Conditions" in
  mid-sentence is only such a line if it's in capitals.
- Without such a line, 1. still ends a (1) or (A) list, unless that list goes on later. It ends a
  list A., B. too, if that follows "Parties", "The Parties", "Recitals", "Background", "Witnesseth",
  a line that starts with "Whereas", or one that ends with "between". With no colon, "made between"
  has to come straight before the list. A heading or a line such as "AGREED TERMS" cancels any of
  these.

Inserted clauses
- An inserted number has one capital straight after its digits: 2A., 2A, 2.1A, Section 2A, Schedule
  2A. Any number of a dotted label may be one, as in 2A.1B. The words around it are read as they are
  around any number.
- 2A is due after 2 and its subclauses, and 2B after 2A, wherever 3 would be. Any other gets a
  warning.
- It stands outside the count: 3 follows 2 whichever inserted siblings come between them, and in "1,
  2A, 3" it skips a number.
- For its subclauses it's a number of its own. 2A.1 is to 2A. or Section 2A as 3.1 is to 3. or
  Section 3, 2.2 goes back from 2A, and 3.1 after 2A. needs a 3.

Terms, unless `cites_definitions` is off
- A term is up to 80 bytes in straight or curly double quotes, or up to six capitalized words, which
  of, and, in, to or for may join. This, That and It aren't terms. It's cited with its quotes and
  without its colon.
- Only a term that starts a line counts, and none in a table of contents. It starts a definition if
  it's quoted and "means", "mean", "meaning" or "includes" comes later on the line, or if it's
  unquoted and "means" or "has the meaning" comes next. Those are whole words in lower case.
- At any depth inside a clause whose label's line has "definitions" or "defined terms", in any case,
  it's enough that the term is quoted or a colon comes next.
- Such a line stays text, with a warning, if it passes for a running header, or is a reference such
  as "set out in / Exhibit A: Site". So it does after a long line that stops in mid-sentence, break
  or no break, unless that line looks like a definition too, or ends in ";", "; and" or "; or".
- A definition is at the top if no clause is open. One that starts inside another, however deep, ends
  that and becomes its sibling.
- The warning for a repeated term has the line of the first. Quotes and the kind of space or
  apostrophe don't matter.

Lists in a definition
- A list that starts under a definition starts afresh in any style. One such as 1., A. or 1.1.1 is
  inside it only straight after a colon or a dash.
- Dotted numbers may also carry on from an earlier definition's in the same clause. With no colon
  they do so outside the definition. Whole numbers don't carry on. A definition's dotted list keeps
  its first numbers, so a 1.2 after its 1.1.2, or a 2.1 after its 1.2, is outside.
- A heading ends the definition, and so does a label that continues a list around it. Where a label
  could belong inside or outside, later labels settle it. If it's unbroken in one place, the other
  only wins if the next 16 labels even the score.
