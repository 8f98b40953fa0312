// Reads back what the screen and the saved checklist show.

// This is spelled out, so that the tests notice if the program's own label changes.
pub const label = "[YESTERDAY'S DATA]"

// Returns the lines that aren't blank, without any extra spaces.
pub fn squeezed(lines: [Str]) -> List<Text> {
  lines.map(line => line.words().list().join(" ")).filter(line => not line.is_empty())
}

// Returns as one line what the checklist says of this job, whether it's a step that's to do,
// running or done, or isn't to be run. That's empty if it has no entry.
pub fn entry_in(checklist: Str, name: Str) -> Text {
  entries = squeezed(checklist.replace("\n       ", " ").lines())
  entries.first_where(entry => match entry.replace(":", "").words().list() {
    ["[", "]", _, _, job, ..] | ["[>]" | "[x]", _, _, job, ..] | ["-", job, ..] => job == name
    else => false
  }) else ""
}
