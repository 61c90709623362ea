// Returns the standing of the marker on the last line.
fn standing(text: Str) -> Text {
  var cues = Cues.new(finds_terms: true), last = List<Found>()
  for line in text.lines() { last = cues.read(line).markers }
  if last.first() is some(found) { found.marker.standing.name } else { "reference" }
}

test "a marker after a finished line is a label" {
  above = each("It is due.", "as follows:", "It is due\n", "3. Rent", "4. Payment Schedule")
  expect standing("{above}\n{each("(b) the Tenant", "4.1 The Tenant", "ARTICLE V")}") == "clear"
}

test standing {
  "under clause\n4.2. The Tenant"         => "reference"
  "as set out in\n(b) above"              => "reference"
  "as set out in\nExhibit A. The Tenant"  => "reference"
  "It is due.\nSection 4.2 survives."     => "reference"
  "within thirty\n(30) days"              => "reference"
  "It is due.\nSection 4.2 (Rent) stays." => "doubtful"
  "as follows:\n(a) above 5%"             => "doubtful"
  "shall not sell or\n(ii) lease"         => "doubtful"
  "(a) shall not (i) sell or\n(ii) lease" => "doubtful"
  "(a) spare parts\n2. Price"             => "doubtful"
  "(a) the schedule\n(b) the plan"        => "doubtful"
  "on 1 May\n2027. The Tenant"            => "doubtful"
  "(a) apples and\n(c) pears"             => "clear"
  "(a) option one\n(b) option two"        => "clear"
  "not sell; or\n(ii) lease"              => "likely"
  "Signed\nJ. Smith"                      => "likely"
}

test "the words around an inserted number count as they do around any other" {
  long = "The Tenant shall pay the rent on each quarter day and within"
  label = each("2#", "2#.", "2.1#", "2#.1", "2027#.", "Section 2#", "Schedule 2#", "SCHEDULE 2#")
  for above in [
    "It is due.",
    "as follows:",
    "not sell; or",
    "under clause",
    "under clauses",
    "as set out in",
    "clauses 4.1# and",
    "Signed by",
    "Scope of this Part",
    "Section 1# Logging in",
    "1. apples and",
    long,
    "{long}\n7\nACME",
  ] {
    for words in ["", " Audit", " above", " of this Lease", " and 3#.1", " (Rent) stays", " Days"] {
      text = "{above}\n{label}{words}"
      expect standing(text.replace("#", "A")) == standing(text.replace("#", ""))
    }
  }
}
