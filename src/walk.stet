// Searches folders on all cores, and counts most files as soon as they're found.
//
// The cores come to files in no fixed order, yet a file with several names has to be counted under
// its first. So those with hard links are left for later, and all of them are if arguments overlap.
// If an id turns up twice even so, the search starts again and leaves them all.
import cores
import io
import system { Disk, FileKind }
import tasks
import unix { FileInfo }
import ./agenda { Agenda }
import ./breakdown { Grouping }
import ./changes { Failure }
import ./compiled { Compiled }
import ./counter { Counter }
import ./inputs { Chooser, FileId, FileSet, Folder, Input, Named, Target }
import ./summary { Summary }

// What has been counted, and the files that are still to be. Those may have repeats.
pub data Walked { summary: Summary, left: List<Input> = [] }

// Searches the named folders. The named files are passed on among those that are left.
pub fn search(compiled: Compiled, chooser: Chooser, grouping: Grouping, named: Named) -> Walked {
  start = Walked { summary: Summary(compiled.languages.size, grouping), left: named.files }
  if named.folders.is_empty() { return start }

  search_once(compiled, chooser, named.folders, start, may_count: not overlaps(named, chooser))
    else search_once(compiled, chooser, named.folders, start, may_count: false)
    else panic("a search that counts nothing can't count anything twice")
}

// True if a search would come to a real path that another argument names. Ids can't show that, as
// the file there may be saved in between.
fn overlaps(named: Named, chooser: Chooser) -> Bool {
  folders = named.folders.filter_map(folder => folder.top.real_path)
  tops = Set.of(folders)
  tops.size < folders.size
    or folders.any(real_path => is_found_from(tops, real_path, :folder, chooser))
    or named.files.any(
      file => file.top.real_path is some(real_path)
        and is_found_from(tops, real_path, :file, chooser)
    )
}

// A file of no known language is taken to be found, which at worst leaves all the files for later.
fn is_found_from(tops: Set<Text>, real_path: Str, kind: FileKind, chooser: Chooser) -> Bool {
  (above, some(name)) = real_path.cut_last('/') else return false
  treatment_of(system.raw_name_bytes(name), kind, chooser) is not :pass_over
    and (tops.has(above) or is_found_from(tops, above, :folder, chooser))
}

type Treatment =
  | pass_over
  | examine  // It depends on the entry's kind, so that has to be looked up.
  | search
  | count(language: Size)
  | no_language  // It's a file that would be counted if its name gave it a language.

// Decides what a search does with an entry of a folder. Listing a folder, examining an entry and
// looking for overlaps all have to agree on that, so they all ask here.
fn treatment_of(name: [u8], kind: FileKind, chooser: Chooser) -> Treatment {
  // This comes first, so that what's left out is never looked up.
  if chooser.excluded.has_name(name) { return :pass_over }
  match kind {
    :unknown => :examine
    :folder => if name.starts_with(".") { :pass_over } else { :search }
    :file => {
      language = chooser.language_of(system.decode_file_name(name)) else return :no_language
      :count(language)
    }
    :link | :pipe | :socket | :char_device | :block_device => :pass_over
  }
}

// A file in a folder, which is named by the system's bytes.
type Candidate { name: List<u8>, language: Size }

type Job = list(Folder) | count(Folder, List<Candidate>)

// A folder's files are shared out in groups of this many.
const group_size = 32

// A file this large is left for later, so that no group takes long.
const max_counted_size = 1024 * 1024

// `history` has an entry for each time that a file was counted.
type Search {
  walked: Walked,
  counted: FileSet = FileSet(),
  has_repeat: Bool = false,
  history: ProofOnly<List<FileId>> = proof_only([]),
}
  claim every id: FileId { @counted.has(id) == @history.has(id) }
  claim @has_repeat or every id: FileId { @history.count_of(id) <= 1 }
  claim if @has_repeat { @history.size > 0 }

// Returns false if any file has been counted twice.
fn Search.record(edit self, counted: [FileId], take left: List<Input>) -> Bool {
  claim @history == old @history + counted

  @walked.left.append(left)
  for id in counted {
    if not @counted.add(id) { @has_repeat = true }
    @history = proof_only(@history + [id])
  }

  not @has_repeat
}

fn Search.hand_in(edit self, take part: Summary) { @walked.summary.add(part) }

fn Search.outcome(edit self) -> Walked? {
  // A search only stands if it counted no file twice, and none that's also left for later.
  claim if result is some(walked) {
    every id: FileId { @history.count_of(id) <= 1 } and every input in walked.left {
      if input.id is some(id) { not @history.has(id) }
    }
  }

  // One that counted nothing always stands, and nothing that it found is lost.
  claim if @history.is_empty() { result is not none }
  claim if result is some(walked) { identical(walked, old @walked) }

  is_counted_again = @walked.left.any(input => input.id is some(id) and @counted.has(id))
  if @has_repeat or is_counted_again { return none }
  Walked { summary: @walked.summary, left: replace(edit @walked.left, []) }
}

locked port Jobs = Agenda<Job> { add, next_turn, end_turn, abandon }
locked port Shared = Search { record, hand_in, outcome }

// Returns none if some file would be counted twice.
fn search_once(
  compiled: Compiled,
  chooser: Chooser,
  folders: [Folder],
  start: Walked,
  may_count: Bool,
) -> Walked? {
  changed = tasks.Notify.new()
  with Jobs = Agenda(folders.map(folder => Job.list(folder)), changed),
      Shared = Search { walked: start } {
    cores.each(cores.count(), _ => {
      var walker = Walker {
        counter: Counter(compiled),
        chooser,
        may_count,
        summary: Summary(compiled.languages.size, start.summary.grouping),
      }

      while changed.wait_for_item(() => Jobs.next_turn()) is :ok(:run(job)) {
        walker.run(job)
        if not Shared.record(walker.counted, replace(edit walker.left, [])) { Jobs.abandon() }
        walker.counted.clear()
        Jobs.end_turn()
      }

      Shared.hand_in(take walker.summary)
    })

    Shared.outcome()
  }
}

// One core's part in a search.
type Walker {
  chooser: read Chooser,
  may_count: Bool,
  summary: Summary,
  counter: Counter,

  // These are from the current job.
  counted: List<FileId> = [],
  left: List<Input> = [],
}

fn Walker.run(edit self, job: Job) {
  match job {
    :list(folder) => @list(folder) catch e {
      Failure(:listing, folder.origin, folder.top, e).add_to(edit @summary)
    }
    :count(folder, files) => {
      opened = io.Folder.open_to_read(folder.path) catch _ {
        for file in files { @examine(folder, file.name) }
        return
      }

      @count(folder, opened, files)
    }
  }
}

fn Walker.list(edit self, folder: Folder) {
  (opened, entries) = changes.open_and_list(folder)

  // The listing says what each entry is. But if the folder lets none of them be looked up, each has
  // to be reported, so this tries the first that may be.
  first = entries.first_where(entry => treatment_of(entry.name, :unknown, @chooser) is :examine)
    else return
  trusts_listing = @may_count and FileInfo.stat(opened.handle.entry(first.name), false) is :ok(_)

  var jobs = List<Job>(), files = List<Candidate>()
  for entry in take entries {
    match treatment_of(entry.name, if trusts_listing { entry.kind } else { :unknown }, @chooser) {
      :examine => @examine(folder, entry.name)
      :search => jobs.push(:list(folder.subfolder(entry.text())))
      :count(language) => {
        if files.size == group_size { jobs.push(:count(folder, replace(edit files, []))) }
        files.push(Candidate { name: take entry.name, language })
      }
      :pass_over | :no_language => {}
    }
  }

  if not jobs.is_empty() { Jobs.add(jobs) }
  @count(folder, opened, files)
}

fn Walker.count(edit self, folder: Folder, opened: io.Folder, files: [Candidate]) {
  for file in files {
    if not @try_to_count(folder, opened, file) { @examine(folder, file.name) }
  }
}

// Returns false, having counted nothing, if there's anything unusual about the file.
fn Walker.try_to_count(edit self, folder: Folder, opened: io.Folder, file: Candidate) -> Bool {
  // A file adds to the counts only if it's also noted, so that a repeat of it will be found.
  claim if result {
    @counted.size == old @counted.size + 1 and (old @counted).is_prefix_of(@counted)
  } else {
    identical(@summary, old @summary) and @counted == old @counted
  }

  :ok(handle) = Disk.open(opened.handle.entry(file.name), :read, :private) else return false
  :ok(details) = FileInfo.stat_of(handle) else return false
  if details.kind is not :file or details.links != 1 or details.size > max_counted_size {
    return false
  }

  scan = @counter.scan_whole(file.language, handle, details.size) else return false
  @summary.add_scan(scan, () => folder.origin_of(system.decode_file_name(file.name)))
  @counted.push(FileId.of_metadata(details))
  true
}

// Finds out what an entry is by its path, and leaves it for later if it's a file to count.
fn Walker.examine(edit self, folder: Folder, entry: [u8]) {
  // A failure would lose the rest of the folder.
  claim succeeds

  name = system.decode_file_name(entry)
  (origin, path) = (folder.origin_of(name), folder.path_of(name))
  details = changes.metadata_now(origin, path) catch e {
    return Failure(:examining, origin, folder.top, e).add_to(edit @summary)
  }

  match treatment_of(entry, details.kind, @chooser) {
    :search => Jobs.add([:list(folder.subfolder(name))])
    :count(language) =>
      @left.push(Input(origin, folder.top, :path(path), Target.of(details), language))
    :pass_over | :no_language | :examine => {}
  }
}
