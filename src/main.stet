// The command that drives the store.
import cli
import io
import json
import system
import ./records { Id }
import ./store

// Keeps house survey records, and upgrades each one through numbered steps when it's read.
data Options {
  store: cli.File?,  // the store's folder (default: survey-store)
  command: Command,
}

type Command =
  | init                           // make an empty store
  | save(id: Id, file: cli.File?)  // add or replace a record, from FILE or standard input
  | inspect(id: Id)                // print a record as it's stored

Options is cli.Cli { store as "--store DIR", command as "COMMAND" }

table Exit  | code: u8 {
  refused   | 1
  bad_input | 2
  storage   | 4
}

// Returns what to print. The store is only held in here, and never while waiting for input or for
// a reader, so one run can be piped into another.
fn run(folder: Path, command: Command) -> Text {
  match command {
    :init => {
      store.init(folder)
      ""
    }
    :save(id, file) => {
      record = records.parse(io.reader_or_stdin(file?.path()).read_all())
      store.open(folder).save(id, record)
      "saved {id} at version {record.version}\n"
    }
    :inspect(id) => store.open(folder).inspect(id).line()
  }
}

fn exit_for(problem: store.Problem) -> Exit {
  match problem {
    :not_a_store(_) | :no_record(_) | :unknown_version(_, _, _) => :refused
    :damaged(_, _) => :storage
  }
}

fn report(exit: Exit, message: Str) -> u8 {
  io.report(exit.code, "surveys: {system.unquoted_line(message)}")
}

fn main() -> u8 {
  options = cli.read<Options>("surveys") catch e { return cli.report(e) }
  folder: Path = if options.store is some(named) { named.path() } else { "survey-store" }
  output = run(folder, options.command) catch failure {
    return match failure {
      store.Problem(problem) => report(exit_for(problem), "{problem}")
      json.Error(e) => report(:bad_input, "that isn't a record: {e.public_message()}")
      io.Error(e) => report(:storage, "{e}")
    }
  }

  io.write_stdout(output) catch e { return report(:storage, "the output was lost: {e}") }
  0
}
