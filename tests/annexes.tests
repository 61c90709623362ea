// Annexes, appendices and attachments inside a schedule or an exhibit.

import ./helpers { cited, warned }

test "each schedule has its own annexes" {
  lines: List<Text> = [
    "1. Rent",
    "Schedule 1",
    "1. Premises",
    "Annex 1",
    "1. Map",
    "Schedule 2",
    "Annex 1",
    "1. Rates",
    "Annex 3",
  ]

  expect cited(lines)
    == "1 | Schedule 1 | Schedule 1, 1 | Schedule 1, Annex 1 | Schedule 1, Annex 1, 1 | "
      + "Schedule 2 | Schedule 2, Annex 1 | Schedule 2, Annex 1, 1 | Schedule 2, Annex 3!"
  expect warned(lines) == ["line 9: Annex 3 skips a number after Annex 1"]
}
