# Notes

## Open questions
- **Whose line is it when two languages share it?** The language of its first code, or of its first
  comment if it has no code. The markers around an embedded language are code of the outer one.
- **Is an empty line inside a string or a block comment blank?** Yes: a line of nothing but
  whitespace is blank wherever it is.
- **Where can an embedded language end?** In its code or in a line comment, but not in a string or a
  block comment, where ending would break rules 3 and 4. PHP's `?>` works this way, and HTML's
  `</script>` doesn't.

## Rules that must always hold
1. Every line is counted exactly once, under one language, as code, comment or blank.
2. A line with any code on it counts as code.
3. A comment marker inside a string never starts a comment.
4. A nested comment ends only at its matching close.
5. Anything left open at the end of a file gets a warning, and doesn't affect the next file.
6. The counts don't depend on where a file is cut into chunks.
