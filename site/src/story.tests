import ./chance { diagnose }
import ./helpers { the_pair }

fn line_for(checked_claim: Str) -> Text {
  study = the_pair()
  story_of(diagnose(study.grid, :grouping), "", study.labels, Words { checked_claim }).claim_line
}

test "any double quotation marks at both ends will do, once the claim is trimmed" {
  for quoted in [`"So”`, `“So"`, "”So”", "„So“", `"Swots" trail "slackers"`] {
    expect line_for(" {quoted}\u{A0}") == "The claim: {quoted}"
  }
}

test "a mark at one end, or marks of another kind, are quoted with the rest" {
  for bare in ["“So", "So”", "“So”.", "It’s “so” here", "‘So’", "'So'", "«So»"] {
    expect line_for(bare) == "The claim: “{bare}”"
  }
}

expect line_for("  ") == ""
