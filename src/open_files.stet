// Fits the named pipes and the cores within the system's limit on open files. The pipes all have to
// be open at once, since their writer may be waiting for any of them to be read.
import cores
import io
import unix { Process }
import ./inputs { Names }

// The runtime opens three more files once it has to wait, and may open standard input again.
// Following a link takes two for a moment.
const spare_files = 6

// Each core after the first has two of the runtime's, and three to search or read with.
const files_per_core = 5

// The standard streams and the runtime's own.
const usual_open_files = 7

pub data TooManyPipes { count: Size, limit: Int }

// Opens no pipe. Where room is short, it has the program use fewer cores from now on.
pub fn make_room(streams: [Names]) fails TooManyPipes {
  // A device is held open as a pipe is. Standard input is open already.
  count = streams.count(names => names[0].source is :path(_))
  :ok(limit, _) = Process.resource_limit(:files) else return
  room = free_files(limit) - count - spare_files
  if count > 0 and room < 0 { fail TooManyPipes { count, limit } }
  cores.at_most(1 + max(room, 0) / files_per_core)
}

// The caller may have left any number open, as a shell does for each `<(command)`.
fn free_files(limit: Int) -> Int {
  open = list_open_files() catch e {
    return if e.reason is :too_many { 0 } else { limit - usual_open_files }
  }

  // The limit is on a file's number, so one that's above it takes no room.
  limit - open.count(name => name.to_int() is some(number) and number < limit)
}

fn list_open_files() -> List<Text> {
  // Following the link takes two files. With less room, the failure would be :denied and not
  // :too_many.
  _ = (io.open("/dev/null"), io.open("/dev/null"))
  io.list_names("/dev/fd")
}
