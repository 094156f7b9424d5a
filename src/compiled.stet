// All the tables that a description needs.
import ./rulebook { Rulebook }
import ./syntax { Embedding, Language, Marker }
import ./tables { State, Table }

// A language, and the marker that ends it if it's embedded in another. That marker competes with
// the language's own, so each context has its own table.
pub data Context { language: Size, close: Marker? = none }

// The first contexts are the languages by themselves, in the description's order.
pub type Compiled {
  pub readonly languages: List<Language>,
  pub readonly contexts: List<Context>,
  pub readonly tables: List<Table>,  // There's one for each context.
  markers: List<List<Marker>>,       // For each context, every marker that counts in it.
  guests: List<List<Size>>,          // For each language, the context that each embedding starts.
}
  claim @tables.size == @contexts.size and every each in @tables { each.is_right() }
  claim @markers.size == @tables.size
    and every i, each in @tables { each.book.has_only(@markers[i]) }

pub fn Compiled.new(take languages: List<Language>) -> Compiled {
  // Each table is for its own context's rules.
  claim result.languages == old languages
  claim every i, context in result.contexts {
    context.language < result.languages.size
      and result.rulebook(i) == Rulebook(result.languages[context.language], context.close)
  }

  // A file starts in its own language, and each embedding leads to the one that it names.
  claim every language in 0..result.languages.size {
    result.contexts.get(language) == Context { language }
  }

  claim every host, language in result.languages {
    lead_to(result.guests[host], language.embeddings, result.contexts, result.languages)
  }

  var contexts = List.filled_by(languages.size, language => Context { language })
  var guests = List<List<Size>>()
  for language in languages {
    guests.push(number_guests(languages, language.embeddings, edit contexts))
  }

  var built = List<Table>(), markers = List<List<Marker>>()
  for at, context in contexts {
    invariant built.size == at and markers.size == at
    invariant every i, each in built {
      each.is_right()
        and each.book.has_only(markers[i])
        and contexts[i].language < languages.size
        and each.book == Rulebook(languages[contexts[i].language], contexts[i].close)
    }

    book = Rulebook(languages[context.language], context.close)
    built.push(Table(book))
    markers.push(book.markers())
  }

  Compiled { languages, contexts, tables: built, markers, guests }
}

// True if each number is that of its embedding's context.
spec fn lead_to(
  numbers: [Size],
  embeddings: [Embedding],
  contexts: [Context],
  languages: [Language],
) -> Bool {
  numbers.size == embeddings.size and every i, embedding in embeddings {
    contexts.get(numbers[i]) is some(context)
      and context.close == embedding.close
      and languages.get(context.language)?.name == embedding.guest
  }
}

// Adds any contexts that are new.
fn number_guests(
  languages: [Language],
  embeddings: [Embedding],
  edit contexts: List<Context>,
) -> List<Size> {
  claim (old contexts).is_prefix_of(contexts) and lead_to(result, embeddings, contexts, languages)

  var numbers = List<Size>()
  for embedding in embeddings {
    guest = syntax.find_by_name(languages, embedding.guest) else panic("guests are described")
    context = Context { language: guest, close: embedding.close }
    number = contexts.find(context) else contexts.size
    if number == contexts.size { contexts.push(context) }
    numbers.push(number)
  }

  numbers
}

pub fn Compiled.guest_context(self, host: Size, embedding: Size) -> Size {
  claim result == @guest_of(host, embedding)

  @guests[@contexts[host].language][embedding]
}

// These have a value for any number, even one that isn't a context's.
pub spec fn Compiled.rulebook(self, context: Size) -> Rulebook {
  if context < @tables.size { @tables[context].book } else { Rulebook.empty() }
}

pub spec fn Compiled.state_at(self, context: Size, cell: u32) -> State {
  claim @rulebook(context).must_wait(result.mode, result.pending)

  @tables.get(context)?.state_at(cell) else State { mode: :code, pending: [] }
}

pub spec fn Compiled.language_of(self, context: Size) -> Size {
  @contexts.get(context)?.language else 0
}

pub spec fn Compiled.guest_of(self, host: Size, embedding: Size) -> Size {
  @guests.get(@language_of(host))?.get(embedding) else host
}

// True if each context in the list is embedded in the one before it, in a file of this language.
pub spec fn Compiled.is_path(self, language: Size, path: [Size]) -> Bool {
  path.first() == language
    and every depth in 1..path.size { @leads_to(path[depth - 1], path[depth]) }
}

spec fn Compiled.leads_to(self, host: Size, guest: Size) -> Bool {
  guest == host or @guests.get(@language_of(host))?.has(guest) == true
}

// Such a list, of any size.
pub spec data Nest { contexts: List<Size> }

// Lists every marker that can count in a file of this language, whatever is embedded in it.
pub fn Compiled.markers_within(self, language: Size) -> List<Marker> {
  claim every nest: Nest {
    if @is_path(language, nest.contexts) {
      @rulebook(nest.contexts[nest.contexts.size - 1]).has_only(result)
    }
  }

  reached = @contexts_within(language)
  var markers = List<Marker>()
  for at, context in reached {
    invariant every done in reached[..at] { @rulebook(done).has_only(markers) }

    markers.extend(@markers[context])
  }

  prove every nest: Nest {
    if @is_path(language, nest.contexts) { reached.has(nest.contexts[nest.contexts.size - 1]) }
  }

  markers
}

spec fn Compiled.has_guests_in(self, host: Size, contexts: [Size]) -> Bool {
  every guest in (@guests.get(@language_of(host)) else []) { contexts.has(guest) }
}

fn Compiled.contexts_within(self, language: Size) -> List<Size> {
  claim result.has(language) and every host in result { @has_guests_in(host, result) }

  var reached: List<Size> = [language], at: Size = 0
  while at < reached.size {
    spec before = reached
    guests = @guests[@contexts[reached[at]].language]
    for index, guest in guests {
      invariant before.is_prefix_of(reached) and every done in guests[..index] { reached.has(done) }

      reached.push_unique(guest)
    }

    at += 1
  }

  reached
}
