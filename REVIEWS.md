# Reviews

## 2027-01-08, at 8e42662
I ran the release build through the Rust caller, on:
- About 90 short contracts written by hand, and 12,000 generated ones with known outlines and many
  references, wrapped at 60 to 100 columns. The bugs below came from these.
- 120,000 jumbled texts. No call failed, and the half with no inserted number printed the same as
  the build from before that ticket.
- 60,000 more, pushed whole and a character at a time, under small limits. The pieces never
  differed, and an answer with nothing uncertain always matched the one under very large limits.
- Large and odd input, such as one line of 7 MB, 5,000 schedules and 20,000 prices. The slowest was
  8,000 labels on one line, at 9 s.

I found no lost text, and no bug that's particular to inserted clauses. The options below are the
defaults, and nothing is marked uncertain.

### Bugs, worst first
**1. After recitals A. and B., the whole contract is cited under the last recital.**
```
RECITALS
A. The Seller owns the goods.
B. The Buyer wants them.
The parties agree as follows:
1. Sale
1.1 The Seller sells the goods.
2. Price
```
It should give A | B | 1 | 1.1 | 2, as it does with (A) and (B), or with "NOW THEREFORE". It gave
A | B | B, 1 | B, 1.1 | B, 2, with no warning. So it does after "NOW IT IS AGREED as follows:" or
"TERMS OF AGREEMENT". This is a usual way to open a contract, and every clause's path is wrong.

**2. After a table of contents, clauses are lost if their sentences are wrapped.**
```
Contents
Employment 1
Term 2
This Agreement is made between Acme Inc. and John Smith, who
agree as follows.
1. Employment. The Company employs the Executive, who accepts
the job.
2. Term. The term is five years, and may be renewed by the
Board.
```
It should give the preamble, 1 and 2, as it does with each paragraph on one line. NOTES.md says that
a full sentence ends the table. It gave only the preamble, with no warning. The same happens under a
lone "Table of Contents" page header.

**3. A reference becomes a clause after a full line that's partly labels or a caption.**
```
ARTICLE I
Section 1.01 Revolving Loans. (a) Each Lender shall lend as long as Section
7.02 permits it to do so.
(b) The Borrower shall repay each loan.
Section 1.02 Interest. Interest is due monthly.
```
7.02 should stay text (rule 6), since it's in mid-sentence and doesn't fit. It does stay text if the
line is "Section 1.01 Loans. (a) Each Lender shall lend to the Borrower as long as Section". Here it
became a clause, (b) was cited as 7.02(b), and there were three false warnings. It can be silent too:
```
ARTICLE 1
Section 1.1 The Customer shall pay the fees notwithstanding
Section 1. The Supplier shall deliver the goods if:
(a) they are ordered; and
(b) they are paid for.
ARTICLE 2
```
The items should be Section 1.1(a) and (b), as they are with "all of the fees". Line 3 became a
clause, and they were cited as Section 1(a) and (b), with no warning.

**4. A heading that runs into a hyphen or an en dash is lost.**
```
1. Rent
SCHEDULE 1–FEES
The fee is five pounds.
SCHEDULE 2- PRICES
The price is six pounds.
```
It should give 1 | SCHEDULE 1 | SCHEDULE 2, as "SCHEDULE 1—FEES" with an em dash is read. It gave
only 1, with no warning. "ARTICLE I-RENT" is lost too.

**5. A long entry that ends in a full stop or a semicolon ends the table of contents.**
```
Contents
Section 1.01 Defined Terms 1
Section 1.02 Successors and Assigns; Participations, Etc.
Section 1.03 Notices 3
Section 1.01 Defined Terms.
```
It should give the preamble and Section 1.01, since line 3 is an entry and no sentence. Lines 3 and
4 became clauses, and the real Section 1.01 was said to go back from Section 1.03.

### For the owner to decide
README.md or NOTES.md allows each of these, but each could mislead a reviewer. A / is a line break.
- **A wrapped name takes a definition's items,** against rule 8. In a clause of definitions,
  `"Permitted Debt" means any debt that is incurred under the document called the / "Facility
  Agreement" and which is: / (a) unsecured; or` cites (a) under "Facility Agreement", with no warning.
- **A missed definition's items go under the term before it,** against rule 8. After `"Debt" means: /
  (a) / (b)`, the (i) of `‘Rent’ means:` is "Debt"(b)(i), with no warning.
- **A reference that has the next number becomes a clause,** against rule 6. `1.2 The Supplier may
  suspend the services if and for as long as clause / 1.3 applies. / 2. Fees` has a clause 1.3, with
  no warning. The same goes for "under clauses 4.1, 3.2 and / 2.4." in clause 2.3. At 72 to 100
  columns, 48 of 6,000 generated contracts got a wrong outline, 38 with no warning of a break. Those
  that I read were of this kind or the next.
- **"Clause 4.1 or" isn't a list of references.** In 1.1, a long line that ends "under clause 4.1
  or", followed by "1.3. The Customer shall:", makes a clause 1.3 that takes 1.1's items. It's warned
  about as a skipped number.
- **One gap can turn all the later bare headings into text.** With "1 Title" to "30 Title", each
  followed by a sentence, and no 4, clauses 5 to 30 stay in clause 3's text. Each is warned about as
  text, and none as a skip. "2 [Not used]" makes such a gap, and then even clause 1 is lost.
- **A deleted bare clause is lost.** In `2A Audit / 2B [Deleted] / (a)`, 2B is text with no warning,
  and the item is 2A(a).
- **An address becomes an inserted clause.** "2A High Street" in the last subclause of clause 2 is
  clause 2A, and takes the items after it, with no warning.
- **A statute's section takes the rest of the contract.** In `2. Tax / Section 409A. The parties
  intend… / 3. Fees / 4. Law`, the last two are "Section 409A, 3" and "Section 409A, 4". Only Section
  409A has a warning.
- **A line that ends like a reference hides a clause.** `1.1 Notices to the Tenant are sent as
  described in this schedule / 1.2 The Tenant shall pay. / 2. Term` has no 1.2, and no warning.
- **A bare number on a line of its own is a page number.** So `1 / Rent / … / 2 / Term` has no
  clauses, and no warning.
