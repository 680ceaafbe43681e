// Reads the text of a screen.

pub const up_to_date = "lists up to date"
pub const out_of_date = "lists out of date"

// Returns the lines inside the panel whose title starts with this.
pub fn panel(screen: Str, title: Str) -> List<Text> {
  lines = screen.lines()
  top = lines.find_where(line => line.contains("╭ {title}")) else panic("no {title} in {screen}")
  (before, after) = lines[top].cut_text("╭ {title}")
  left = before.char_count()
  width = 1 + title.char_count() + (after else "").cut_text("╮").0.char_count()
  var inside = List<Text>()
  for line in lines[top + 1..] {
    chars = line.char_list()
    if chars[left] == '╰' { break }
    text = chars[left + 1..left + 1 + width].map(one => "{one}").join("")
    if not text.is_blank() { inside.push(text.trim_end()) }
  }

  inside
}

// Returns which of the five people are listed in a panel.
pub fn names_in(screen: Str, title: Str) -> List<Str> {
  text = panel(screen, title).join(" ")
  ["Ann", "Bob", "Cara", "Dev", "Eve"].filter(name => text.contains(name))
}

pub fn sentence_on(screen: Str) -> Text { panel(screen, "In words").join(" ") }

// Returns the screen's words on one line, since a message may wrap.
pub fn unwrapped(screen: Str) -> Text { screen.words().list().join(" ") }
