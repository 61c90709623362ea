// Annexes, appendices and attachments inside a schedule or an exhibit.

import ./helpers { cited, cited_lines, warned }

test "each schedule has its own annexes" {
  lines: List<Text> = [
    "1. Rent",
    "Schedule 1",
    "1. Premises",
    "Annex 1",
    "1. Map",
    "Schedule 2",
    "Annex 1",
    "1. Rates",
    "Annex 3",
  ]

  expect cited(lines)
    == "1 | Schedule 1 | Schedule 1, 1 | Schedule 1, Annex 1 | Schedule 1, Annex 1, 1 | "
      + "Schedule 2 | Schedule 2, Annex 1 | Schedule 2, Annex 1, 1 | Schedule 2, Annex 3!"
  expect warned(lines) == ["line 9: Annex 3 skips a number after Annex 1"]
}

type Step = schedule | clause | annex(u8)
type Steps = List<Step> where it.size <= 20

test "an annex is cited under its schedule, and warned about exactly if it isn't due" (
  steps: Steps,
) {
  outer = each("Schedule", "EXHIBIT")
  inner = each("Annex", "Appendix", "ATTACHMENT")
  var lines: List<Text> = ["Article I"], expected: List<Text> = ["Article I"]
  var schedules = 0, latest_annex = 0, is_annex_open = false
  for step in steps {
    match step {
      :schedule => {
        schedules += 1
        is_annex_open = false
        lines.push("{outer} {schedules}")
        expected.push("{outer} {schedules}")
      }
      :clause => if lines.last() != "1. Plan" {
        lines.push("1. Plan")
        expected.push("{expected[expected.size - 1].trim_suffix("!")}, 1")
      }
      :annex(pick) => {
        number = 1 + Int(pick) % 4
        is_due = number == latest_annex + 1 or (number == 1 and not is_annex_open)
        parent = if schedules == 0 { "" } else { "{outer} {schedules}, " }
        lines.push("{inner} {number}")
        expected.push("{parent}{inner} {number}{if is_due { "" } else { "!" }}")
        latest_annex = number
        is_annex_open = true
      }
    }
  }

  expect cited(lines) == expected.join(" | ")
}

test "annexes carry on past a schedule's own clauses, and past a schedule that has none" {
  expect cited_lines("Schedule 1 / Annex A / Schedule 2 / 1. Plan / Exhibit A / (a) Map / Annex B")
    .ends_with("| Exhibit A, Annex B")
}

test "an annex of another kind hides no repeat and no gap" {
  start: List<Text> = ["Schedule 1", "Annex 1", "Appendix A", "1. Plan"]
  expect warned(start + ["Annex 1"]) == ["line 5: Annex 1 is repeated"]
  expect warned(start + ["Annex 2"]).is_empty()
  expect warned(start + ["Annex 3"])
    == ["line 5: Annex 3 starts a list, so an earlier number is missing"]
}

test "a run of annexes goes on after a heading of another kind" {
  expect cited_lines("Annex 1 / Part A / Annex 2 / Part B")
    == "Annex 1 | Annex 1, Part A | Annex 2 | Annex 2, Part B"
}
