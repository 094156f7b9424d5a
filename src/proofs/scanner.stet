// How a scanner's fields make a position, and why one reading can follow another.
part of scanner

spec fn position_of(
  compiled: Compiled,
  hosts: [Size],
  context: Size,
  cell: u32,
  inner_comments: Int,
  line: Line,
) -> Position {
  state = compiled.state_at(context, cell)
  known = if line.kind == :blank { Line {} } else { line }
  before_flags = Position {
    hosts,
    context,
    mode: state.mode,
    inner_comments,
    line: known,
    unread: state.pending,
  }

  before_flags.after_seeing(compiled, tables.kind_seen(cell))
}

pub proof fn reads_add_up(
  first: Scanner,
  second: Scanner,
  third: Scanner,
  compiled: Compiled,
  text: [u8],
  more: [u8],
) {
  require second.has_read(first, compiled, text) and third.has_read(second, compiled, more)
  claim third.has_read(first, compiled, text + more)

  prove first.position(compiled).given(text + more)
    == first.position(compiled).given(text).given(more)

  meaning.cuts_are_ignored(compiled, first.position(compiled).given(text), more)
}

pub proof fn file_goes_on(
  first: Scanner,
  second: Scanner,
  compiled: Compiled,
  language: Size,
  text: [u8],
  more: [u8],
) {
  require first.has_read_file(compiled, language, text) and second.has_read(first, compiled, more)
  claim second.has_read_file(compiled, language, text + more)

  meaning.cuts_are_ignored(compiled, Position.start(language).given(text), more)
}
