// Labels such as 2A., which stay in the text with a warning.

import ./helpers { cited, warned }

test "an inserted clause is warned about, and a reference to it isn't" {
  lines: List<Text> = [
    "1. Rent",
    "2. The term is five years, unless the Tenant ends it sooner under clause",
    "2A.1 of this Lease.",
    "",
    "2A. Break",
    "2A.1 The Tenant may end it after two years.",
    "3. Law",
    "Exhibit A",
    "The plan is attached.",
    "Exhibit A-1",
  ]

  expect cited(lines) == "1 | 2!! | 3 | Exhibit A!"
  expect warned(lines) == [
    "line 5: 2A. could be a label, but was read as text",
    "line 6: 2A.1 could be a label, but was read as text",
    "line 10: Exhibit A-1 could be a label, but was read as text",
  ]
}
