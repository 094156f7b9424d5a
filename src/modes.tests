import ./description

fn quill() -> Language {
  text = "language Quill\nline_comment #\nblock_comment ( ) nested\nstring ' ' escape ^ one_line"
  description.parse(text)[0]
}

fn markers(mode: Mode) -> Text {
  rules(quill(), "%>", mode).map(rule => rule.marker).join(" ")
}

test markers {
  :code             => "%> # ( '"
  :line_comment     => "%>"
  :block_comment(0) => ") ("
  :string(0)        => "' ^ ^^"
  :string_escape(0) => ""
}

test after_plain_byte {
  quill(), :line_comment, '\n'     => :code
  quill(), :string(0), '\n'        => :code
  quill(), :string_escape(0), '\r' => :string_escape(0)
  quill(), :string_escape(0), '\n' => :string(0)
}
