// The command that drives the store.
import cli
import io
import ./arguments { BadInput, NewStep, parse_field, parse_pair, parse_scalar }
import ./records { Id }
import ./replies { Complaint, Reply }
import ./schema { StepNumber, describe_remedy }
import ./store

// A file only changes by an atomic save, and a run makes at most one, so no crash comes between
// two.
claim never uses files except [files.read, io.lock, io.sync, io.make_folders, io.save]
claim never uses io.save except [store.Store.write_record, store.write_schema]
claim never uses io.save except [run]
claim before io.save(_, _, durable) { durable and not io.save called }

// Keeps house survey records, and upgrades each one through numbered steps when it's read.
data Options {
  store: cli.File?,  // the store's folder (default: survey-store)
  command: Command,
}

type Command =
  | init  // make an empty store
  | save(id: Id, file: cli.File?)  // add or replace a record, from FILE or standard input
  | read(id: Id)  // upgrade a record to the latest version, save it and print it
  | inspect(id: Id)  // print a record as it's stored, and change nothing
  | list  // show each record's version and any step that it doesn't fit, and change nothing
  | values(field: Text, Stage)  // count the values that a field holds, and change nothing
  | add_step(number: StepNumber, NewStep)  // register the next schema step
  | withdraw_step(number: StepNumber)  // take back the last step, if no record has been through it
  | add_remedy(number: Int, old: Text, new: Text)  // have a conversion take OLD as NEW
  | withdraw_remedy(number: Int, old: Text)  // take back a conversion's remedy for OLD
  | steps  // list the registered steps and their remedies

data Stage {
  before: Int?,  // take each record as it would be just before step N, not at the latest version
}

Options is cli.Cli { store as "--store DIR", command as "COMMAND" }
Stage is cli.Cli { before as "--before N" }

// The store is only held in here, and never while waiting for input or for a reader, so one run can
// be piped into another.
fn run(folder: Path, command: Command) -> Reply {
  // Records are only reached once the store has been opened, which locks and syncs it.
  claim before store.open(at, _) { at == folder }
  claim before store.Store.inspect(_, _) { store.open returned _ }
  claim before io.save(_, _, _) { command is :init or store.open returned _ }

  // Only `init`, which checks for records, and `add-step --lost` write where there's no steps.json.
  claim before io.save(_, _, _) {
    command is :init
      or (command is :add_step(_, described) and described.lost)
      or store.has_read_steps(folder)
  }

  // A record is only written by a command that reads or saves that very record.
  claim before store.Store.write_record(_, id, _) {
    command is :read(named) | :save(named, _) and named == id
  }

  // What `save` writes is the record that it was given.
  claim before store.Store.write_record(_, _, record) {
    command is :read(_) or last input_record returned record
  }

  // Only these write the steps, each by way of the function that checks its change.
  claim never uses store.write_schema except [
    store.init,
    store.Store.add_step,
    store.Store.withdraw_step,
    store.Store.add_remedy,
    store.Store.withdraw_remedy,
  ]
  claim before store.init(at) { command is :init and at == folder }
  claim before store.Store.add_step(_, number, step, assured) {
    command is :add_step(named, described)
      and number == named
      and identical(step, described.step())
      and assured.is_lost == described.lost
      and assured.is_again == described.again
  }

  claim before store.Store.withdraw_step(_, number) {
    command is :withdraw_step(named) and number == named
  }

  claim before store.Store.add_remedy(_, number, _) {
    command is :add_remedy(named, _, _) and number == named
  }

  claim before store.Store.withdraw_remedy(_, number, _) {
    command is :withdraw_remedy(named, _) and number == named
  }

  // A command that succeeds has made its change, and `read` replies with what the store returned.
  claim if succeeds {
    match command {
      :read(id) => last store.Store.read(id: id) returned record and result.output == record.line()
      :save(_, _) => store.Store.write_record returned _
      :add_step(_, _) | :withdraw_step(_) | :withdraw_remedy(_, _) => store.write_schema returned _
      :add_remedy(_, _, _) => store.Store.add_remedy returned _
      else => true
    }
  }

  output = match command {
    :init => {
      store.init(folder)
      ""
    }
    :save(id, file) => {
      record = input_record(file?.path())
      store.open(folder).save(id, record)
      "saved {id} at version {record.version}\n"
    }
    :read(id) => store.open(folder).read(id).line()
    :inspect(id) => store.open(folder).inspect(id).line()
    :list => return replies.for_list(store.open(folder))
    :values(argument, stage) => {
      field = parse_field(argument)
      store.open(folder).values(field, stage.before).lines()
    }
    :add_step(number, described) => {
      step = described.step()
      assured = described.assurances()
      registration = store.open(folder, assured.is_lost).add_step(number, step, assured)
      return replies.for_registration(number, step, registration)
    }
    :withdraw_step(number) => {
      store.open(folder).withdraw_step(number)
      "withdrew step {number}\n"
    }
    :add_remedy(number, from, to) => {
      given = parse_pair(from, to)
      remedy = store.open(folder).add_remedy(number, given)
      "step {number} now {describe_remedy(remedy)}\n"
    }
    :withdraw_remedy(number, from) => {
      value = parse_scalar(from)
      remedy = store.open(folder).withdraw_remedy(number, value)
      "step {number} no longer {describe_remedy(remedy)}\n"
    }
    :steps => return replies.for_steps(store.open(folder).schema)
  }

  Reply { output }
}

fn input_record(file: Path?) -> records.Record {
  claim if succeeds {
    last io.Reader.read_all returned text and identical(records.parse(text), result)
  }

  text = io.reader_or_stdin(file).read_all() catch e { fail BadInput { reason: "{e}" } }
  records.parse(text) catch e {
    fail BadInput { reason: "that isn't a record: {e.public_message()}" }
  }
}

fn report(complaint: Complaint) -> u8 {
  io.report(complaint.exit.code, replies.error_line(complaint.message))
}

fn main() -> u8 {
  options = cli.read<Options>("surveys") catch e { return cli.report(e) }
  folder: Path = if options.store is some(named) { named.path() } else { "survey-store" }
  reply = run(folder, options.command) catch failure {
    complaint = match failure {
      store.Problem(problem) => replies.for_problem(problem)
      schema.Refusal(refusal) => replies.for_refusal(refusal)
      BadInput(e) => Complaint { exit: :bad_input, message: e.reason }
      io.Error(e) => Complaint { exit: :storage, message: "{e}" }
    }

    return report(complaint)
  }

  if reply.warning is some(warning) { Log.line(replies.warning_line(warning)) }
  io.write_stdout(reply.output) catch e {
    return report(Complaint { exit: :storage, message: "the output was lost: {e}" })
  }

  reply.exit.code
}
