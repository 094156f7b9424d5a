// The names that --exclude leaves out. They're compared as bytes, which is how a folder lists them.
import system

// An ending if it begins with a dot, and otherwise a whole name.
pub type Pattern { text: Text }

Pattern is Shown {
  fn text(self) -> Text { @text }
}

pub Pattern is FromText {
  misfit = "has to be an ending such as .min.js, or a name other than . or .., with no * or /"

  fn read(text: Str) -> Pattern? {
    if text is "" | "." | ".." or text.has('/') or text.has('*') { return none }
    Pattern { text }
  }
}

pub type Exclusions { patterns: Set<List<u8>> }

pub fn Exclusions.new(patterns: [Pattern]) -> Exclusions {
  Exclusions { patterns: Set.of(patterns.map(pattern => system.raw_name_bytes(pattern.text))) }
}

// Looks up each of the name's endings, so that many patterns take no longer than one.
pub fn Exclusions.has_name(self, name: [u8]) -> Bool {
  if @patterns.is_empty() { return false }
  for at, byte in name {
    if (at == 0 or byte == '.') and @patterns.has(name[at..]) { return true }
  }

  false
}

// A path that's named goes by its last part alone.
pub fn Exclusions.has_path(self, path: [u8]) -> Bool {
  trimmed = path.trim_chars("/")
  @has_name(trimmed.cut_last('/').1 else trimmed)
}
