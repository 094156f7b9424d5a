// What a user can say about a language.

// Every marker begins with something visible and stays on one line, so a line that has a marker is
// never blank, and the end of a line settles any marker that was only partly read.
pub type Marker = Text where is_marker(it)

pub fn is_marker(text: Str) -> Bool {
  text.size > 0
    and not is_whitespace(text[0])
    and text.bytes.all(byte => byte is not '\n' | '\r' and byte != unmarked_byte)
}

// Markers are UTF-8, so none has this byte.
pub const unmarked_byte: u8 = 0xff

// A space, a tab, a line feed, a vertical tab, a form feed or a carriage return.
pub fn is_whitespace(byte: u8) -> Bool { byte is ' ' | '\t'..='\r' }

pub data BlockComment { open: Marker, close: Marker, is_nested: Bool = false }

pub data Quotes { open: Marker, close: Marker, escape: Marker? = none, is_one_line: Bool = false }

// The text between these markers is in the language named `guest`.
pub data Embedding { guest: Text, open: Marker, close: Marker }

pub data Language {
  name: Text,
  file_patterns: List<Text> = [],  // Each is an ending such as .ql, or else a whole name.
  line_comments: List<Marker> = [],
  block_comments: List<BlockComment> = [],
  strings: List<Quotes> = [],
  escapes: List<Marker> = [],  // These apply in code. Each kind of string has its own.
  embeddings: List<Embedding> = [],
}

pub fn find_by_name(languages: [Language], name: Str) -> Size? {
  languages.find_where(language => language.name == name)
}

pub fn last_name(path: Str) -> Str { path.cut_last('/').1 else path }

// The language of each file pattern.
pub type Patterns { languages: Map<Text, Size> }

pub fn Patterns.new(languages: [Language]) -> Patterns {
  var patterns = Patterns { languages: Map() }
  for index, language in languages {
    for pattern in language.file_patterns { patterns.languages[pattern] = index }
  }

  patterns
}

// Returns the language with the longest pattern that fits a file's name.
pub fn Patterns.find(self, name: Str) -> Size? {
  for at, byte in name.bytes {
    if (at == 0 or byte == '.') and @languages.get(name[at..]) is some(language) { return language }
  }

  none
}
