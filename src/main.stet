// The command that drives the store.
import cli
import io
import printf
import system
import ./arguments { BadInput, NewStep, parse_field, parse_pair, parse_scalar }
import ./records { Id }
import ./schema { Schema, StepNumber, describe_remedy }
import ./steps { Step }
import ./store { Registration }

// A file only changes by an atomic save, and a run makes at most one, so no crash comes between
// two.
claim never uses files except [files.read, io.lock, io.sync, io.make_folders, io.save]
claim never uses io.save except [store.Store.write_record, store.write_schema]
claim never uses io.save except [run]
claim before io.save(_, _, durable) { durable and not io.save called }

// Keeps house survey records, and upgrades each one through numbered steps when it's read.
data Options {
  store: cli.File?,  // the store's folder (default: survey-store)
  command: Command,
}

type Command =
  | init  // make an empty store
  | save(id: Id, file: cli.File?)  // add or replace a record, from FILE or standard input
  | read(id: Id)  // upgrade a record to the latest version, save it and print it
  | inspect(id: Id)  // print a record as it's stored, and change nothing
  | list  // show each record's version and any step that it doesn't fit, and change nothing
  | values(field: Text, Stage)  // count the values that a field holds, and change nothing
  | add_step(number: StepNumber, NewStep)  // register the next schema step
  | withdraw_step(number: StepNumber)  // take back the last step, if no record has been through it
  | add_remedy(number: Int, old: Text, new: Text)  // have a conversion take OLD as NEW
  | withdraw_remedy(number: Int, old: Text)  // take back a conversion's remedy for OLD
  | steps  // list the registered steps and their remedies

data Stage {
  before: Int?,  // take each record as it would be just before step N, not at the latest version
}

Options is cli.Cli { store as "--store DIR", command as "COMMAND" }
Stage is cli.Cli { before as "--before N" }

table Exit  | code: u8 {
  success   | 0
  refused   | 1
  bad_input | 2
  misfit    | 3
  storage   | 4
}

data Reply { output: Text, warning: Text? = none, exit: Exit = :success }

// The store is only held in here, and never while waiting for input or for a reader, so one run can
// be piped into another.
fn run(folder: Path, command: Command) -> Reply {
  // Records are only reached once the store has been opened, which locks and syncs it.
  claim before store.open(at, _) { at == folder }
  claim before store.Store.inspect(_, _) { store.open returned _ }
  claim before io.save(_, _, _) { command is :init or store.open returned _ }

  // Only `init`, which checks for records, and `add-step --lost` write where there's no steps.json.
  claim before io.save(_, _, _) {
    command is :init
      or (command is :add_step(_, described) and described.lost)
      or store.has_read_steps(folder)
  }

  // A record is only written by a command that reads or saves that very record.
  claim before store.Store.write_record(_, id, _) {
    command is :read(named) | :save(named, _) and named == id
  }

  // What `save` writes is the record that it was given.
  claim before store.Store.write_record(_, _, record) {
    command is :read(_) or last input_record returned record
  }

  // Only these write the steps, each by way of the function that checks its change.
  claim never uses store.write_schema except [
    store.init,
    store.Store.add_step,
    store.Store.withdraw_step,
    store.Store.add_remedy,
    store.Store.withdraw_remedy,
  ]
  claim before store.init(at) { command is :init and at == folder }
  claim before store.Store.add_step(_, number, step, assured) {
    command is :add_step(named, described)
      and number == named
      and identical(step, described.step())
      and assured.is_lost == described.lost
      and assured.is_again == described.again
  }

  claim before store.Store.withdraw_step(_, number) {
    command is :withdraw_step(named) and number == named
  }

  claim before store.Store.add_remedy(_, number, _) {
    command is :add_remedy(named, _, _) and number == named
  }

  claim before store.Store.withdraw_remedy(_, number, _) {
    command is :withdraw_remedy(named, _) and number == named
  }

  // A command that succeeds has made its change, and `read` replies with what the store returned.
  claim if succeeds {
    match command {
      :read(id) => last store.Store.read(id: id) returned record and result.output == record.line()
      :save(_, _) => store.Store.write_record returned _
      :add_step(_, _) | :withdraw_step(_) | :withdraw_remedy(_, _) => store.write_schema returned _
      :add_remedy(_, _, _) => store.Store.add_remedy returned _
      else => true
    }
  }

  output = match command {
    :init => {
      store.init(folder)
      ""
    }
    :save(id, file) => {
      record = input_record(file?.path())
      store.open(folder).save(id, record)
      "saved {id} at version {record.version}\n"
    }
    :read(id) => store.open(folder).read(id).line()
    :inspect(id) => store.open(folder).inspect(id).line()
    :list => return list(store.open(folder))
    :values(argument, stage) => {
      field = parse_field(argument)
      store.open(folder).values(field, stage.before).lines()
    }
    :add_step(number, described) => {
      step = described.step()
      assured = described.assurances()
      registration = store.open(folder, assured.is_lost).add_step(number, step, assured)
      return add_step_reply(number, step, registration)
    }
    :withdraw_step(number) => {
      store.open(folder).withdraw_step(number)
      "withdrew step {number}\n"
    }
    :add_remedy(number, from, to) => {
      given = parse_pair(from, to)
      remedy = store.open(folder).add_remedy(number, given)
      "step {number} now {describe_remedy(remedy)}\n"
    }
    :withdraw_remedy(number, from) => {
      value = parse_scalar(from)
      remedy = store.open(folder).withdraw_remedy(number, value)
      "step {number} no longer {describe_remedy(remedy)}\n"
    }
    :steps => step_lines(store.open(folder).schema)
  }

  Reply { output }
}

fn input_record(file: Path?) -> records.Record {
  claim if succeeds {
    last io.Reader.read_all returned text and identical(records.parse(text), result)
  }

  text = io.reader_or_stdin(file).read_all() catch e { fail BadInput { reason: "{e}" } }
  records.parse(text) catch e {
    fail BadInput { reason: "that isn't a record: {e.public_message()}" }
  }
}

fn add_step_reply(number: StepNumber, step: Step, registration: Registration) -> Reply {
  registered = one_line("registered step {number}: {step}")
  match registration {
    :added => Reply { output: registered }
    :added_in_vain => Reply {
      output: registered,
      warning: "step {number} finds no {step.field} to work on in any record. "
        + "If that's misspelled, run withdraw-step {number} before a record is read",
    }
    :already_there => Reply { output: one_line("step {number} was already registered: {step}") }
  }
}

// Goes on past a record that can't be read, and ends with the gravest exit code.
fn list(surveys: store.Store) -> Reply {
  var reply = Reply { output: "" }
  for id in surveys.ids() {
    line = match surveys.status(id) {
      :readable(version) => "{id} is at version {version} of {surveys.schema.latest()}"
      :unreadable(problem) => {
        if exit_for(problem).code > reply.exit.code { reply.exit = exit_for(problem) }
        "{problem}"
      }
    }

    reply.output.add(one_line(line))
  }

  reply
}

fn step_lines(registered: Schema) -> Text {
  var lines = ""
  for index, step in registered.steps {
    lines.add(one_line("{index + 1}: {step}"))
    for remedy in registered.remedies_for(index + 1).pairs {
      lines.add(one_line("  {describe_remedy(remedy)}"))
    }
  }

  lines
}

// A field's name may have a line break or another control character in it.
fn one_line(text: Str) -> Text { "{printf.replace_control_chars(text)}\n" }

fn exit_for(problem: store.Problem) -> Exit {
  match problem {
    :not_a_store(_) | :no_record(_) | :unknown_version(_, _, _) => :refused
    :stuck(_, _, _, _) | :too_large(_, _) | :too_deep(_, _) => :misfit
    :steps_missing(_) | :inaccessible(_) | :damaged(_, _) => :storage
  }
}

fn report(exit: Exit, message: Str) -> u8 {
  io.report(exit.code, "surveys: {system.unquoted_line(message)}")
}

fn main() -> u8 {
  options = cli.read<Options>("surveys") catch e { return cli.report(e) }
  folder: Path = if options.store is some(named) { named.path() } else { "survey-store" }
  reply = run(folder, options.command) catch failure {
    return match failure {
      store.Problem(problem) => report(exit_for(problem), "{problem}")
      schema.Refusal(refusal) => report(:refused, printf.replace_control_chars("{refusal}"))
      BadInput(e) => report(:bad_input, e.reason)
      io.Error(e) => report(:storage, "{e}")
    }
  }

  if reply.warning is some(warning) {
    Log.line("surveys: warning: {system.unquoted_line(printf.replace_control_chars(warning))}")
  }

  io.write_stdout(reply.output) catch e { return report(:storage, "the output was lost: {e}") }
  reply.exit.code
}
