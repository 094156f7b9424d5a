// All the tables that a description needs.
import ./modes
import ./rulebook { Rulebook }
import ./syntax { Embedding, Language, Marker }
import ./tables { State, Table }

// A language, and the marker that ends it if it's embedded in another. That marker competes with
// the language's own, so each context has its own table.
pub data Context { language: Size, close: Marker? = none }

// The first contexts are the languages by themselves, in the description's order.
pub type Compiled {
  pub readonly languages: List<Language>,
  pub readonly contexts: List<Context>,
  pub readonly tables: List<Table>,  // There's one for each context.
  guests: List<List<Size>>,          // For each language, the context that each embedding starts.
}
  claim @tables.size == @contexts.size and every each in @tables { each.is_right() }

pub fn Compiled.new(take languages: List<Language>) -> Compiled {
  // Each table is for its own context's rules.
  claim result.languages == old languages
  claim every i, context in result.contexts {
    context.language < result.languages.size
      and result.rulebook(i) == Rulebook(result.languages[context.language], context.close)
  }

  // A file starts in its own language, and each embedding leads to the one that it names.
  claim every language in 0..result.languages.size {
    result.contexts.get(language) == Context { language }
  }

  claim every host, language in result.languages {
    lead_to(result.guests[host], language.embeddings, result.contexts, result.languages)
  }

  var contexts = List.filled_by(languages.size, language => Context { language })
  var guests = List<List<Size>>()
  spec own = contexts
  for host, language in languages {
    invariant guests.size == host and own.is_prefix_of(contexts)
    invariant every done in 0..host {
      lead_to(guests[done], languages[done].embeddings, contexts, languages)
    }

    guests.push(number_guests(languages, language.embeddings, edit contexts))
  }

  built = contexts.map(context => Table(Rulebook(languages[context.language], context.close)))
  Compiled { languages, contexts, tables: built, guests }
}

// True if each number is that of its embedding's context.
spec fn lead_to(
  numbers: [Size],
  embeddings: [Embedding],
  contexts: [Context],
  languages: [Language],
) -> Bool {
  numbers.size == embeddings.size and every i, embedding in embeddings {
    contexts.get(numbers[i]) is some(context)
      and context.close == embedding.close
      and languages.get(context.language)?.name == embedding.guest
  }
}

// Adds any contexts that are new.
fn number_guests(
  languages: [Language],
  embeddings: [Embedding],
  edit contexts: List<Context>,
) -> List<Size> {
  claim (old contexts).is_prefix_of(contexts) and lead_to(result, embeddings, contexts, languages)

  var numbers = List<Size>()
  for at, embedding in embeddings {
    invariant (old contexts).is_prefix_of(contexts)
      and lead_to(numbers, embeddings[..at], contexts, languages)

    guest = syntax.find_by_name(languages, embedding.guest) else panic("guests are described")
    context = Context { language: guest, close: embedding.close }
    number = contexts.find(context) else contexts.size
    if number == contexts.size { contexts.push(context) }
    numbers.push(number)
  }

  numbers
}

pub fn Compiled.guest_context(self, host: Size, embedding: Size) -> Size {
  claim result == @guest_of(host, embedding)

  @guests[@contexts[host].language][embedding]
}

// These have a value for any number, even one that isn't a context's.
pub spec fn Compiled.rulebook(self, context: Size) -> Rulebook {
  if context < @tables.size { @tables[context].book } else { Rulebook.empty() }
}

pub spec fn Compiled.state_at(self, context: Size, cell: u32) -> State {
  claim @rulebook(context).must_wait(result.mode, result.pending)

  @tables.get(context)?.state_at(cell) else State { mode: :code, pending: [] }
}

pub spec fn Compiled.language_of(self, context: Size) -> Size {
  @contexts.get(context)?.language else 0
}

pub spec fn Compiled.guest_of(self, host: Size, embedding: Size) -> Size {
  @guests.get(@language_of(host))?.get(embedding) else 0
}

// Lists every marker that can count in a file of this language, whatever is embedded in it.
pub fn Compiled.markers_within(self, language: Size) -> List<Text> {
  var markers = Set<Text>(), reached = Set.of([language]), waiting: List<Size> = [language]
  while waiting.pop() is some(number) {
    context = @contexts[number]
    described = @languages[context.language]
    for mode in modes.of(described) {
      for rule in modes.rules(described, context.close, mode) { markers.add(rule.marker) }
    }

    for guest in @guests[context.language] {
      if not reached.has(guest) { waiting.push(guest) }
      reached.add(guest)
    }
  }

  markers.keys()
}
