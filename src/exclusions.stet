// The names that --exclude leaves out. They're compared as bytes, which is how a folder lists them.
import system

// An ending if it begins with a dot, and otherwise a whole name.
pub type Pattern { text: Text }

Pattern is Shown {
  fn text(self) -> Text { @text }
}

pub Pattern is FromText {
  misfit = "has to be an ending such as .min.js, or a name other than . or .., with no * or /"

  fn read(text: Str) -> Pattern? {
    if text is "" | "." | ".." or text.has('/') or text.has('*') { return none }
    Pattern { text }
  }
}

pub type Exclusions { patterns: Set<List<u8>> }

spec fn fits(pattern: [u8], name: [u8]) -> Bool {
  if pattern.first() == '.' { name.ends_with(pattern) } else { name.size > 0 and name == pattern }
}

pub fn Exclusions.new(patterns: [Pattern]) -> Exclusions {
  claim every bytes: List<u8> {
    result.patterns.has(bytes)
      == any pattern in patterns { system.raw_name_bytes(pattern.text) == bytes }
  }

  Exclusions { patterns: Set.of(patterns.map(pattern => system.raw_name_bytes(pattern.text))) }
}

// Looks up each of the name's endings, so that many patterns take no longer than one.
pub fn Exclusions.has_name(self, name: [u8]) -> Bool {
  claim result == any pattern in @patterns { fits(pattern, name) }

  // The user's own `admin.js` isn't lost to `min.js`, nor `vendor.js` to `vendor`.
  claim if result and not @patterns.has(name) {
    any at in 1..name.size { name[at] == '.' and @patterns.has(name[at..]) }
  }

  if @patterns.is_empty() { return false }
  for at, byte in name {
    if (at == 0 or byte == '.') and @patterns.has(name[at..]) { return true }
  }

  false
}

// A path that's named goes by its last part alone.
pub fn Exclusions.has_path(self, path: [u8]) -> Bool {
  // Neither the folders before that part nor any slashes after it make a difference.
  claim every start in 0..path.size {
    every end in start + 1..=path.size {
      if is_last_part(path, start, end) { result == @has_name(path[start..end]) }
    }
  }

  // Without --exclude, no path is left out.
  claim if @patterns.is_empty() { not result }

  trimmed = path.trim_chars("/")
  @has_name(trimmed.cut_last('/').1 else trimmed)
}

spec fn is_last_part(path: [u8], start: Int, end: Int) -> Bool {
  0 <= start < end <= path.size
    and (start == 0 or path[start - 1] == '/')
    and every at in start..path.size { (path[at] == '/') == (at >= end) }
}
