// The command line and the files. The other modules use no ports.
import cli
import io
import system
import ./deeds { Allotment }
import ./index { read_index }
import ./input { Damaged }
import ./layout { parse_date }
import ./names { Aliases, normalize, read_aliases }
import ./parties { parse_party }
import ./period
import ./readings { read_readings }
import ./report
import ./search

// Traces a parcel's owners and mortgages through a county's deed index.
data Options {
  index: cli.FileOrDash,  // the fixed-width index, or - for standard input
  parcel: Text,           // the parcel's number, as the index writes it
  aliases: cli.File?,     // approved aliases, with ALIAS = APPROVED NAME on each line
  readings: cli.File?,    // what you found by reading the documents that were pulled
  owners: List<Text>,     // an owner before the first deed, as NAME or NAME=1/2
  since: Text?,           // your search period's first day, which trims the list to pull
}

Options is cli.Cli {
  index as "INDEX", parcel as "PARCEL", owners as "--owner NAME", since as "--since YYYYMMDD"
}

const exit_title_in_doubt: u8 = 1
const exit_bad_input: u8 = 2
const exit_output_lost: u8 = 3

// Why there's no report.
type Refusal { messages: List<Text> }

fn refusal(message: Str) -> Refusal { Refusal { messages: [message] } }

fn refusal_of(file: cli.File?, damaged: Damaged) -> Refusal {
  name = file?.text() else "standard input"
  Refusal { messages: damaged.lines.map(line => "{name}:{line.number}: {line.message}") }
}

// Reads standard input if there's no file.
fn load<T: Owned>(file: cli.File?, parse: fn([u8]) -> T fails Damaged) -> T {
  contents = io.reader_or_stdin(file?.path()).read_all() catch e { fail refusal("{e}") }
  parse(contents) catch damaged { fail refusal_of(file, damaged) }
}

fn given_owners(arguments: [Text], aliases: Aliases) -> List<Allotment> {
  parties = arguments.map(argument => {
    parse_party(argument) else fail refusal("--owner {argument}: expected NAME or NAME=1/2")
  })

  people = deeds.identify(parties, aliases) catch _ {
    fail refusal("--owner: someone with a share is given twice")
  }

  deeds.apportion(people)
    else fail refusal("--owner: the shares come to more than the whole parcel")
}

// Reads the files that the options name, and searches them.
fn findings_for(options: Options) -> search.Findings {
  since = options.since.map(text => {
    parse_date(text) else fail refusal("--since {text}: expected a date as YYYYMMDD")
  })

  aliases = if options.aliases is some(file) { load(file, read_aliases) } else { Aliases() }
  owners = given_owners(options.owners, aliases)
  var index = load(options.index.file(), read_index)
  parcel = normalize(options.parcel)
  findings = if options.readings is some(file) {
    recorded = load(file, contents => read_readings(contents, parcel))
    search.examine_as_read(edit index, recorded, parcel, aliases, owners) catch damaged {
      fail refusal_of(file, damaged)
    }
  } else {
    search.examine(index, parcel, aliases, owners)
  }

  var found = findings else fail refusal("no document in the index lists parcel {parcel}")
  if since is some(day) { period.trim(edit found, day, index, aliases) }
  found
}

fn complain(message: Str) { Log.line("deedchain: {system.unquoted_line(message)}") }

fn main() -> u8 {
  options = cli.read<Options>("deedchain", reject_repeats: true) catch e { return cli.report(e) }
  findings = findings_for(options) catch refused {
    for message in refused.messages { complain(message) }
    return exit_bad_input
  }

  io.with_stdout(print => print(report.render(findings))) catch e {
    complain("the report is incomplete: {e}")
    return exit_output_lost
  }

  if findings.chain.is_in_doubt() { exit_title_in_doubt } else { 0 }
}
