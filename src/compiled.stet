// All the tables that a description needs.
import ./modes
import ./rulebook { Rulebook }
import ./syntax { Language, Marker }
import ./tables { State, Table }

// A language, and the marker that ends it if it's embedded in another. That marker competes with
// the language's own, so each context has its own table.
pub data Context { language: Size, close: Marker? = none }

// The first contexts are the languages by themselves, in the description's order.
pub type Compiled {
  pub readonly languages: List<Language>,
  pub readonly contexts: List<Context>,
  pub readonly tables: List<Table>,  // There's one for each context.
  guests: List<List<Size>>,          // For each language, the context that each embedding starts.
}
  claim @tables.size == @contexts.size and every each in @tables { each.is_right() }

pub fn Compiled.new(take languages: List<Language>) -> Compiled {
  // Each table is for its own context's rules.
  claim result.languages == old languages
  claim every i, context in result.contexts {
    context.language < result.languages.size
      and result.rulebook(i) == Rulebook(result.languages[context.language], context.close)
  }

  var numbers = Map<Context, Size>(), guests = List.filled(languages.size, List<Size>())
  for language in 0..languages.size { numbers[Context { language }] = language }
  for host, language in languages {
    for embedding in language.embeddings {
      guest = syntax.find_by_name(languages, embedding.guest) else panic("guests are described")
      context = Context { language: guest, close: embedding.close }
      guests[host].push(numbers.get_or_insert(context, numbers.size))
    }
  }

  contexts = numbers.keys()
  built = contexts.map(context => Table(Rulebook(languages[context.language], context.close)))
  Compiled { languages, contexts, tables: built, guests }
}

pub fn Compiled.guest_context(self, host: Size, embedding: Size) -> Size {
  claim result == @guest_of(host, embedding)

  @guests[@contexts[host].language][embedding]
}

// These have a value for any number, even one that isn't a context's.
pub spec fn Compiled.rulebook(self, context: Size) -> Rulebook {
  if context < @tables.size { @tables[context].book } else { Rulebook.empty() }
}

pub spec fn Compiled.state_at(self, context: Size, cell: u32) -> State {
  claim @rulebook(context).must_wait(result.mode, result.pending)

  @tables.get(context)?.state_at(cell) else State { mode: :code, pending: [] }
}

pub spec fn Compiled.language_of(self, context: Size) -> Size {
  @contexts.get(context)?.language else 0
}

pub spec fn Compiled.guest_of(self, host: Size, embedding: Size) -> Size {
  @guests.get(@language_of(host))?.get(embedding) else 0
}

// Lists every marker that can count in a file of this language, whatever is embedded in it.
pub fn Compiled.markers_within(self, language: Size) -> List<Text> {
  var markers = Set<Text>(), reached = Set.of([language]), waiting: List<Size> = [language]
  while waiting.pop() is some(number) {
    context = @contexts[number]
    described = @languages[context.language]
    for mode in modes.of(described) {
      for rule in modes.rules(described, context.close, mode) { markers.add(rule.marker) }
    }

    for guest in @guests[context.language] {
      if not reached.has(guest) { waiting.push(guest) }
      reached.add(guest)
    }
  }

  markers.keys()
}
