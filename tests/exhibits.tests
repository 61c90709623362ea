// Lists of exhibits inside a clause, and the headings that look just like them.

import ./helpers { cited, starts, warned }

const listing: List<Text> = [
  "1. Documents",
  "1.1 The following are attached:",
  "Exhibit A Services",
  "Exhibit B Fees",
  "1.2 They form part of this Agreement.",
  "2. Term",
  "Name:",
  "Title:",
  "",
  "Exhibit A",
  "1. Hosting",
  "Exhibit B",
]

test "a list of exhibits stays in its clause" {
  expect cited(listing) == "1 | 1.1!! | 1.2 | 2 | Exhibit A | Exhibit A, 1 | Exhibit B"
  expect starts(listing) == [1, 2, 5, 6, 10, 11, 12]
  expect warned(listing) == [
    "line 3: Exhibit A could be a label, but was read as text",
    "line 4: Exhibit B could be a label, but was read as text",
  ]
}

test "a schedule that continues a run of them is a heading, though the numbering carries on" {
  expect cited(["1. Rent", "Schedule 1", "1. Plan", "2. Access", "Schedule 2", "3. Repairs"])
    == "1 | Schedule 1 | Schedule 1, 1 | Schedule 1, 2 | Schedule 2 | Schedule 2, 3"
}
