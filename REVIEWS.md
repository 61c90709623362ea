# Reviews

## 2027-01-08, at 8e42662
I ran the release build through the Rust caller, on:
- About 90 short contracts written by hand, and 12,000 generated ones with known outlines and many
  references, wrapped at 60 to 100 columns. The bugs below came from these.
- 120,000 jumbled texts. No call failed, and the half with no inserted number printed the same as
  the build from before that ticket.
- 60,000 more, pushed whole and a character at a time, under small limits. The pieces never
  differed, and an answer with nothing uncertain always matched the one under very large limits.
- Large and odd input, such as one line of 7 MB, 5,000 schedules and 20,000 prices. The slowest was
  8,000 labels on one line, at 9 s.

I found no lost text, and no bug that's particular to inserted clauses. The options below are the
defaults, and nothing is marked uncertain.

### Bugs, worst first
**1. After recitals A. and B., the whole contract is cited under the last recital.**
```
RECITALS
A. The Seller owns the goods.
B. The Buyer wants them.
The parties agree as follows:
1. Sale
1.1 The Seller sells the goods.
2. Price
```
It should give A | B | 1 | 1.1 | 2, as it does with (A) and (B), or with "NOW THEREFORE". It gave
A | B | B, 1 | B, 1.1 | B, 2, with no warning. So it does after "NOW IT IS AGREED as follows:" or
"TERMS OF AGREEMENT". This is a usual way to open a contract, and every clause's path is wrong.

**2. After a table of contents, clauses are lost if their sentences are wrapped.**
```
Contents
Employment 1
Term 2
This Agreement is made between Acme Inc. and John Smith, who
agree as follows.
1. Employment. The Company employs the Executive, who accepts
the job.
2. Term. The term is five years, and may be renewed by the
Board.
```
It should give the preamble, 1 and 2, as it does with each paragraph on one line. NOTES.md says that
a full sentence ends the table. It gave only the preamble, with no warning. The same happens under a
lone "Table of Contents" page header.

**3. A reference becomes a clause after a full line that's partly labels or a caption.**
```
ARTICLE I
Section 1.01 Revolving Loans. (a) Each Lender shall lend as long as Section
7.02 permits it to do so.
(b) The Borrower shall repay each loan.
Section 1.02 Interest. Interest is due monthly.
```
7.02 should stay text (rule 6), since it's in mid-sentence and doesn't fit. It does stay text if the
line is "Section 1.01 Loans. (a) Each Lender shall lend to the Borrower as long as Section". Here it
became a clause, (b) was cited as 7.02(b), and there were three false warnings. It can be silent too:
```
ARTICLE 1
Section 1.1 The Customer shall pay the fees notwithstanding
Section 1. The Supplier shall deliver the goods if:
(a) they are ordered; and
(b) they are paid for.
ARTICLE 2
```
The items should be Section 1.1(a) and (b), as they are with "all of the fees". Line 3 became a
clause, and they were cited as Section 1(a) and (b), with no warning.

**4. A heading that runs into a hyphen or an en dash is lost.**
```
1. Rent
SCHEDULE 1–FEES
The fee is five pounds.
SCHEDULE 2- PRICES
The price is six pounds.
```
It should give 1 | SCHEDULE 1 | SCHEDULE 2, as "SCHEDULE 1—FEES" with an em dash is read. It gave
only 1, with no warning. "ARTICLE I-RENT" is lost too.

**5. A long entry that ends in a full stop or a semicolon ends the table of contents.**
```
Contents
Section 1.01 Defined Terms 1
Section 1.02 Successors and Assigns; Participations, Etc.
Section 1.03 Notices 3
Section 1.01 Defined Terms.
```
It should give the preamble and Section 1.01, since line 3 is an entry and no sentence. Lines 3 and
4 became clauses, and the real Section 1.01 was said to go back from Section 1.03.

### For the owner to decide
README.md or NOTES.md allows each of these, but each could mislead a reviewer. A / is a line break.
- **A wrapped name takes a definition's items,** against rule 8. In a clause of definitions,
  `"Permitted Debt" means any debt that is incurred under the document called the / "Facility
  Agreement" and which is: / (a) unsecured; or` cites (a) under "Facility Agreement", with no warning.
- **A missed definition's items go under the term before it,** against rule 8. After `"Debt" means: /
  (a) / (b)`, the (i) of `‘Rent’ means:` is "Debt"(b)(i), with no warning.
- **A reference that has the next number becomes a clause,** against rule 6. `1.2 The Supplier may
  suspend the services if and for as long as clause / 1.3 applies. / 2. Fees` has a clause 1.3, with
  no warning. The same goes for "under clauses 4.1, 3.2 and / 2.4." in clause 2.3. At 72 to 100
  columns, 48 of 6,000 generated contracts got a wrong outline, 38 with no warning of a break. Those
  that I read were of this kind or the next.
- **"Clause 4.1 or" isn't a list of references.** In 1.1, a long line that ends "under clause 4.1
  or", followed by "1.3. The Customer shall:", makes a clause 1.3 that takes 1.1's items. It's warned
  about as a skipped number.
- **One gap can turn all the later bare headings into text.** With "1 Title" to "30 Title", each
  followed by a sentence, and no 4, clauses 5 to 30 stay in clause 3's text. Each is warned about as
  text, and none as a skip. "2 [Not used]" makes such a gap, and then even clause 1 is lost.
- **A deleted bare clause is lost.** In `2A Audit / 2B [Deleted] / (a)`, 2B is text with no warning,
  and the item is 2A(a).
- **An address becomes an inserted clause.** "2A High Street" in the last subclause of clause 2 is
  clause 2A, and takes the items after it, with no warning.
- **A statute's section takes the rest of the contract.** In `2. Tax / Section 409A. The parties
  intend… / 3. Fees / 4. Law`, the last two are "Section 409A, 3" and "Section 409A, 4". Only Section
  409A has a warning.
- **A line that ends like a reference hides a clause.** `1.1 Notices to the Tenant are sent as
  described in this schedule / 1.2 The Tenant shall pay. / 2. Term` has no 1.2, and no warning.
- **A bare number on a line of its own is a page number.** So `1 / Rent / … / 2 / Term` has no
  clauses, and no warning.

## 2027-01-08, a second review, at 0df5a31
The code is the same, so the bugs above are still open. I ran the release build from Rust, on:
- About 190 short contracts written by hand, with other styles of numbering, and ordinary content
  that looks like a heading. The bugs below came from these. Ten software licences added none.
- 8,000 generated lists of letters and Roman numerals, up to four deep, with many ties at (i), (v),
  (x) and (ii), and some with one gap. All but 15 had the known answer. Those had a gap and got no
  warning. In the eight that I read, a last (i) after (g) began a sublist, as rule 3 asks.
- Eight threads at once, an outliner passed between threads, 40,000 dropped unfinished, and options
  from negative to huge. The answers agreed, memory stayed at 3 MB, and bad options were refused.
- Schedules of 5,000 addresses, quantities, rates, dates or names. The slowest took 3 s.

Below, the options are the defaults, nothing is marked uncertain unless it says so, and a / is a
line break.

### Bugs, worst first
**6. A list of clauses or parts inside a clause takes the rest of the contract.**
```
1. Rent
2. Fees
3. Survival
These clauses survive termination:
Clause 1 (Rent); and
Clause 2 (Fees).
4. Law
4.1 English law applies.
```
It should give 1 | 2 | 3 | 4 | 4.1, since lines 5 and 6 are references (rule 6). It gave 1 | 2 | 3 |
Clause 1 | Clause 2 | Clause 2, 4 | Clause 2, 4.1, with no warning. Likewise, `1. Structure / The
Order Form has two parts: / Part A - Services; and / Part B - Fees. / 2. Term / 3. Law` cites 2 and 3
under Part B, with no warning. With "Annex" for "Part", it rightly gives 1 | 2 | 3.

**7. So does a sentence or a term that begins with a part's number and a capital.**
```
1. Liability
1.1 The Supplier is not liable.
PART 1 OF THE ACT DOES NOT APPLY.
1.2 The Customer shall insure.
2. Term
```
It should give 1 | 1.1 | 1.2 | 2 (rule 6), as it does with "Part 1 of the Act". Disclaimers are often
in capitals. It gave 1 | 1.1 | PART 1 | PART 1, 1.2 | PART 1, 2, with no warning.

`1. Definitions / Part A Services means the hosting. / Rent means the rent. / 2. Term` should have
two definitions in clause 1, as it does with "Class A Services". It gave 1 | Part A | Part A, Rent |
Part A, 2, with no warning.

**8. An address at number 1 becomes a clause, and the later clauses become its siblings.**
```
1. Premises
1.1 The Landlord lets:
1 High Street, London.
2. Term
It is five years.
3. Law
```
It should give 1 | 1.1 | 2 | 3, as it does with "7 High Street". It gave 1 | 1.1 | 1.1, 1 | 1.1, 2 |
1.1, 3, with no warning. NOTES.md's rules for a colon and a tie each allow their half of this, but no
owner would want the result. The same happens after `"Premises" means:` in clause 1.

**9. A sentence that begins "It is agreed" takes a clause's items out of it.**
```
Schedule 1
(a) Rent
(b) Repairs
It is agreed that the repairs include:
(i) the roof; and
(ii) the walls.
```
The items should be Schedule 1(b)(i) and (ii), as they are after "The repairs include:". There are no
parties or recitals here to end. They were Schedule 1(i) and (ii), with no warning. And `1) Rent / It
is agreed that the Tenant shall pay: / a) the rent; and / b) the rates. / 2) Term` put a) and b) at
the top, and clause 2) inside b), with a false warning.

**10. Decimal subclauses don't go under 1), (1) or A.**
```
1) Rent
1.1 It is due monthly.
2) Term
2.1 It is five years.
```
The numbering is unbroken, so 1) and 2) should be siblings, each with its subclause, and with no
warning. Neither subclause had a parent, and clause 2) was cited as "1.1, 2)" and said to start late.
In `A. GENERAL / 1.1 Rent is due. / B. SPECIAL / 2.1 Fees are due.`, B. was kept in 1.1's text, with
a warning. With I. and II., the outline is right.

**11. A contract's only schedule is lost if its title is in brackets.** `1. Rent / 2. Term /
SCHEDULE 1 (THE PREMISES) / (a) The land. / (b) The shop.` should end with SCHEDULE 1 and its (a) and
(b), as it does without the brackets. The heading was kept as text, with a warning, and its items
were cited as 2(a) and 2(b).

**12. Numbers that carry on under a later heading can get a false warning.** NOTES.md lets them carry
on. But in `ARTICLE I / Section 1. Rent. / ARTICLE II / (a) Term. / ARTICLE III / Section 2. Law.`,
Section 2 "starts a list, so an earlier number is missing". Without the (a), it has no warning. The
3. of `I. GENERAL / 1. Rent / 2. Term / II. SPECIAL / 3. Fees` gets that warning too.

### For the owner to decide
README.md or NOTES.md allows each of these, or doesn't promise otherwise.
- **A numbered sublist can take all the later clauses.** In `1. Sale / 2. Services / 2.1 The Supplier
  shall: / 1. deliver the goods; and / 2. install them. / 3. Fees / 4. Law`, the last two are "2.1, 3"
  and "2.1, 4", with no warning. README.md gives this limit only for definitions.
- **Some usual schedule headings are text with no warning:** "SCHEDULE", "THE FIRST SCHEDULE" and
  "EXHIBIT A to Credit Agreement". After clause 2, an (a) under any of them is cited as 2(a).
- **So are some usual labels:** a draft's "[1.2 The Tenant shall", "1(a)", "A.1", "Art. 1" and "1:",
  and any label behind a zero-width space or a left-to-right mark, which a reviewer can't see. Their
  items are cited under the clause before them.
- **A mistaken number under a new heading may have no warning,** against rule 5. There's none for
  `ARTICLE 1 / 1.1 Rent. / ARTICLE 2 / 1.1 Term. / ARTICLE 3 / 3.1 Law.`
- **An exhibit's own schedule closes the exhibit.** In `EXHIBIT A / 1. Note / Schedule 1 / 1. Loans /
  EXHIBIT B`, the schedule is at the top, and EXHIBIT B is said to start late.
- **Long plain lists come out uncertain.** With "1 Title" to "40 Title", each followed by a sentence,
  clauses 1 to 8 are. So are nearly 4,000 items of a schedule numbered 1. to 4999.
