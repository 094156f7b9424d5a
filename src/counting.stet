// The stages of a count, from what the command line names to one summary.
import ./breakdown { Grouping }
import ./changes
import ./compiled { Compiled }
import ./inputs { Chooser, Named }
import ./reading
import ./summary { Summary }
import ./walk { Walked }

// Searches the folders, and then reads the files and streams that were named or left for later.
pub fn count_all(
  compiled: Compiled,
  chooser: Chooser,
  grouping: Grouping,
  named: Named,
) -> Summary {
  Walked { summary: found, left } = take walk.search(compiled, chooser, grouping, named)
  var results = reading.count(compiled, grouping, inputs.by_file(left))
  results.add(found)
  results.not_found.extend(named.problems)
  changes.report_lost_folders(named.folders, edit results)
  results
}
