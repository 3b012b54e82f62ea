// Helpers that read what a run printed, and judge it by that alone.

// The rest of each line that has this word after its tick. Only a tick has two spaces after it, so
// the summary is never taken for an event.
pub fn lines_of(output: Str, word: Str) -> List<Text> {
  output.lines()
    .filter_map(line => line.trim_start().cut_text("  ").1)
    .map(event => event.words().list())
    .filter(words => words.first() == word)
    .map(words => words[1..].join(" "))
}

// Judges each rejection's words by the lines before it. These lines have no ticks.
pub fn check_holders_named(lines: [Text]) {
  var withdrawn = Set<Text>()
  for line in lines {
    words = line.words().list()
    if words is ["withdrew", number, ..] { withdrawn.add(number) }
    if words is not ["rejected", ..] { continue }

    holder = (words.last_where(word => word.starts_with("#")) else "").trim_suffix(",")
    expect line.ends_with(
      if withdrawn.has(holder) {
        " belonged to {holder}, which has been withdrawn"
      } else {
        " belongs to {holder}"
      }
    )
  }
}
