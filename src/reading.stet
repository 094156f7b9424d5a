// Counts a list of files on all cores.
import cores
import ./compiled { Compiled }
import ./counter { Counter }
import ./inputs { Input }
import ./summary { Note, Summary }

type Progress { taken: Size = 0, summary: Summary }

fn Progress.take_number(edit self) -> Size {
  @taken += 1
  @taken - 1
}

fn Progress.hand_in(edit self, take part: Summary) { @summary.add(part) }
fn Progress.outcome(self) -> Summary { @summary }

locked port Shared = Progress { take_number, hand_in, outcome }

pub fn count(compiled: Compiled, inputs: [Input]) -> Summary {
  with Shared = Progress { summary: Summary(compiled.languages.size) } {
    cores.each(min(cores.count(), inputs.size), _ => {
      var counter = Counter(), part = Summary(compiled.languages.size)
      while inputs.get(Shared.take_number()) is some(input) {
        scan = counter.scan_path(compiled, input.language, input.path) catch e {
          part.not_read.push(Note { origin: input.origin, message: e.unquoted() })
          continue
        }

        part.add_scan(scan, () => input.origin)
      }

      Shared.hand_in(part)
    })

    Shared.outcome()
  }
}
