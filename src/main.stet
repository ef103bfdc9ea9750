import cli
import error
import io
import settings
import ./candidates
import ./divisions
import ./label { Label }
import ./report
import ./search
import ./spots
import ./verdict

// Works from the scraps of a damaged mailing label to a deliverable address.
//
// Type the label's address lines, without the name. Write ? for one unreadable character, * for an
// unreadable stretch, [brackets] around a guess, and ~ at the start of a line that's all guesses.
//
// DIRECTORY_URL says where the address directory is, and HISTORY_URL the server of street changes.
data Options {
  file: cli.File?,            // the label, or standard input if it's left out
  top: Positive = 10,         // show N addresses
  max_rows: Positive = 5000,  // read about N rows from a server at most
}

Options is cli.Cli { file as "FILE" }

type Positive = Int where it >= 1

const recommended: u8 = 0
const not_recommended: u8 = 1
const bad_input: u8 = 2
const server_failed: u8 = 3

fn main() -> u8 {
  // Each step gets all that the one before it found, so their claims join up.
  claim before search.run(_, searched, _) {
    last read_label returned typed and searched == divisions.divide(typed)
  }

  claim before report.write(decided, shown, advised, _, _) {
    last search.run(_, searched, _) returned found
      and shown == candidates.rank_all(found.buildings.keys(), found.register, searched)
      and decided == verdict.decide(shown, found.unread.size)
      and advised == spots.best_clue(shown, found.register, searched)
  }

  claim before Console.print(printed) {
    last report.write returned written and printed == written.trim_end()
  }

  // Mail is never sent anywhere while a list is unread.
  claim before report.write(decided, _, _, _, _) {
    last search.run returned found and (decided is not :deliver or found.unread.is_empty())
  }

  options = cli.read<Options>("half-an-address") catch e { return cli.report(e) }
  urls = read_urls() catch e { return io.report(bad_input, "half-an-address: {e}") }
  scraps = read_label(options.file) catch e { return io.report(bad_input, "half-an-address: {e}") }

  all_divisions = divisions.divide(scraps)
  findings = search.run(urls, all_divisions, options.max_rows)
  ranked = candidates.rank_all(findings.buildings.keys(), findings.register, all_divisions)
  decision = verdict.decide(ranked, findings.unread.size)
  clue = spots.best_clue(ranked, findings.register, all_divisions)

  unread = findings.unread.map(list => list.describe())
  Console.print(report.write(decision, ranked, clue, unread, options.top).trim_end())
  if decision is :deliver { return recommended }
  if findings.unread.any(list => list.is_server_fault()) { server_failed } else { not_recommended }
}

fn read_urls() -> search.Urls {
  search.Urls {
    directory: settings.url("DIRECTORY_URL") else fail error.other("DIRECTORY_URL isn't set"),
    history: settings.url("HISTORY_URL") else fail error.other("HISTORY_URL isn't set"),
  }
}

fn read_label(file: cli.File?) -> Label {
  bytes = io.reader_or_stdin(file?.path()).read_all()
  label.parse(bytes.utf8() else fail error.other("the label isn't UTF-8"))
}
