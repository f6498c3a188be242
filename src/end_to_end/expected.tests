// Runs commands on the program and on the model side by side, and compares each whole reply.
import server/scenarios { CommandResult, read_file, run_command, write_file }
import ../drawing { Draft, Sketch, SwapDraft }
import ../main {
  failed, printed, reconversion, record, save, steps_file, steps_lost, stored, warning, with_store,
}
import ../model { Key, ModelRecord, ModelStep }

// These ids come close to each other's files, and to steps.json. They're in order.
pub table House | id: Str {
  mill          | "mill"
  twin          | "mill.json"
  barn          | "steps"
}

pub type Event =
  | save(House, steps_behind: u8, fields: Map<Key, Sketch>)
  | add_step(Draft, aimed_at: House, is_lost: Bool)
  | retry_step(which: u8, is_changed: Bool)
  | withdraw_step(Withdrawn)
  | put_back_steps(which: u8)
  | read(House)
  | inspect(House)
  | list
  | values(Draft, aimed_at: House, before_step: u8?)
  | add_remedy(which: u8, SwapDraft, aimed_at: House)
  | withdraw_remedy(which: u8, SwapDraft, aimed_at: House)

pub type Withdrawn = last | last_but_one | next

// What the model expects a store to hold. Its methods run a command, and check the whole reply.
pub type Expected {
  steps: List<ModelStep> = [],
  houses: Map<House, ModelRecord> = Map(),
  backups: List<Backup> = [],
}

// A copy of steps.json from before a step was added.
data Backup { file: Text, steps: List<ModelStep> }

pub fn Expected.new() -> Expected { Expected {} }

fn ModelRecord.line(self) -> Text { record(@version, @fields.json()) }

pub fn Expected.save(edit self, house: House, steps_behind: u8, fields: Map<Key, Sketch>) {
  version = max(@steps.size - steps_behind, 0)
  saved = ModelRecord { version, fields: Sketch.object(fields).value() }
  save(house.id, version, saved.fields.json())
  @houses[house] = saved
}

pub fn Expected.add_step(edit self, draft: Draft, aimed_at: House, is_lost: Bool = false) {
  @register(draft.aimed_at(@target(aimed_at, @steps)), is_lost)
}

// Returns the fields to aim at, which are a house's after these steps if it fits them.
fn Expected.target(self, house: House, steps: [ModelStep]) -> model.Value {
  was = @houses.get(house) else ModelRecord { version: 0, fields: :object(Map()) }
  was.upgraded(steps).fields catch _ { was.fields }
}

// A reconversion that's refused is then tried with --again.
pub fn Expected.register(edit self, step: ModelStep, is_lost: Bool, is_again: Bool = false) {
  number = @steps.size + 1
  file = read_file(steps_file) else panic("a store has its steps")
  options = (if is_lost { " --lost" } else { "" }) + if is_again { " --again" } else { "" }
  reply = run_command("add-step {number} {step.arguments()}{options}")
  if step.objection() is some(objection) {
    expect reply == failed(2, objection)
  } else if not is_again and step.reconversion_of(@steps) is some((earlier, from)) {
    expect reply == reconversion(earlier, step.field(), from.name)
    expect read_file(steps_file) == file
    @register(step, is_lost, is_again: true)
  } else if not is_lost and House.all.first_where(house => @is_ahead(house)) is some(house) {
    expect reply == steps_lost(house.id, @houses[house].version, number)
  } else {
    is_warned = not is_lost and step.is_in_vain(@steps, @houses.values())
    expect reply == CommandResult {
      stdout: "registered step {number}: {step.described()}\n",
      stderr: if is_warned { warning(number, step.field()) } else { "" },
    }

    @backups.push(Backup { file, steps: @steps })
    @steps.push(step)
  }
}

// Whether a house has been through a step that the store doesn't have.
fn Expected.is_ahead(self, house: House) -> Bool {
  @houses.get(house) is some(saved) and saved.version > @steps.size
}

fn Expected.ahead_message(self, house: House) -> Text {
  "{house.id} is at version {@houses[house].version}, "
    + "but the store's latest version is {@steps.size}"
}

fn Expected.put_back_steps(edit self, which: u8) {
  if @backups.is_empty() { return }
  backup = @backups[which % @backups.size]
  write_file(steps_file, backup.file)
  @steps = backup.steps
}

pub fn Expected.retry_step(self, which: u8, is_changed: Bool) {
  if @steps.is_empty() { return }
  number = which % @steps.size + 1
  step = @steps[number - 1]
  retried = ModelStep { ..step, if_present: step.if_present != is_changed }
  expect run_command("add-step {number} {retried.arguments()}")
    == if is_changed {
      failed(1, "step {number} is already registered, as: {step.described()}")
    } else {
      printed("step {number} was already registered: {step.described()}\n")
    }
}

pub fn Expected.withdraw_step(edit self, which: Withdrawn) {
  latest = @steps.size
  number = match which {
    :last => max(latest, 1)
    :last_but_one => max(latest - 1, 1)
    :next => latest + 1
  }

  reply = run_command("withdraw-step {number}")
  if number > latest {
    expect reply == failed(1, "there's no step {number}")
  } else if number < latest {
    expect reply == failed(1, "only the last step, which is {latest}, can be withdrawn")
  } else if @houses.any((_, house) => house.version >= latest) {
    expect reply == failed(1, "step {number} has to stay, since a record has been through it")
  } else {
    expect reply == printed("withdrew step {number}\n")
    _ = @steps.pop()
  }
}

fn Expected.add_remedy(edit self, which: u8, draft: SwapDraft, aimed_at: House) {
  if @steps.is_empty() { return }
  index = which % @steps.size
  remedy = draft.aimed_at(@target(aimed_at, @steps[..index]), @steps[index].path)
  reply = run_command("add-remedy {index + 1} {remedy.arguments()}")
  edit step = @steps[index]
  if not (remedy.was.is_scalar() and remedy.now.is_scalar()) {
    expect reply == failed(2, model.not_scalar)
  } else if step.remedy_objection(index + 1, remedy) is some(objection) {
    expect reply == failed(1, objection)
  } else {
    earlier = step.remedy_for(remedy.was)
    expect reply == printed("step {index + 1} now {(earlier else remedy).as_remedy()}\n")
    if earlier is none { step.remedies.push(remedy) }
  }
}

fn Expected.withdraw_remedy(edit self, which: u8, draft: SwapDraft, aimed_at: House) {
  if @steps.is_empty() { return }
  index = which % @steps.size
  value = draft.aimed_at(@target(aimed_at, @steps[..index]), @steps[index].path).was
  reply = run_command("withdraw-remedy {index + 1} '{value.json()}'")
  if not value.is_scalar() {
    expect reply == failed(2, model.not_scalar)
  } else if @steps[index].remedy_for(value) is some(remedy) {
    expect reply == printed("step {index + 1} no longer {remedy.as_remedy()}\n")
    @steps[index].remedies.retain(other => other != remedy)
  } else {
    expect reply == failed(1, "step {index + 1} has no remedy for {value.json()}")
  }
}

fn Expected.inspect(self, house: House) {
  expect run_command("inspect {house.id}") == match @houses.get(house) {
    some(saved) => printed(saved.line())
    none => failed(1, "there's no record {house.id}")
  }
}

pub fn Expected.list(self) {
  var listed = CommandResult {}
  for house in House.all {
    saved = @houses.get(house) else continue
    if @is_ahead(house) {
      listed.stdout.add("{@ahead_message(house)}\n")
      listed.exit_code = max(listed.exit_code, 1)
      continue
    }

    _ = saved.upgraded(@steps) catch misfit {
      listed.stdout.add("{house.id} is left at version {saved.version}: {misfit.text}\n")
      listed.exit_code = 3
      continue
    }

    listed.stdout.add("{house.id} is at version {saved.version} of {@steps.size}\n")
  }

  expect run_command("list") == listed
}

fn Expected.values(self, draft: Draft, aimed_at: House, before_step: u8?) {
  version = if before_step is some(which) { which % (@steps.size + 1) } else { @steps.size }
  option = if before_step is none { "" } else { "--before {version + 1}" }
  step = draft.aimed_at(@target(aimed_at, @steps[..version]))
  expect run_command("values '{step.field()}' {option}")
    == if before_step is not none and version == @steps.size {
      failed(1, "there's no step {version + 1}")
    } else {
      printed(model.value_lines(step.path, @steps[..version], @houses.values()))
    }
}

pub fn Expected.check_steps(self) {
  var lines = ""
  for index, step in @steps {
    lines.add("{index + 1}: {step.described()}\n")
    for remedy in step.remedies { lines.add("  {remedy.as_remedy()}\n") }
  }

  expect run_command("steps") == printed(lines)
}

pub fn Expected.read(edit self, house: House) {
  reply = run_command("read {house.id}")
  if @is_ahead(house) {
    expect reply == failed(1, @ahead_message(house))
    return
  }

  edit was = @houses.get(house) else {
    expect reply == failed(1, "there's no record {house.id}")
    return
  }

  was = was.upgraded(@steps) catch misfit {
    expect reply == failed(3, "{house.id} is left at version {was.version}: {misfit.text}")
    return
  }

  expect reply == printed(was.line())
}

pub fn check_history(events: [Event]) {
  with_store(() => {
    var expected = Expected.new()
    for event in events + [Event.list] + House.all.map(house => Event.read(house)) {
      match event {
        :save(house, steps_behind, fields) => expected.save(house, steps_behind, fields)
        :add_step(draft, aimed_at, is_lost) => expected.add_step(draft, aimed_at, is_lost)
        :retry_step(which, is_changed) => expected.retry_step(which, is_changed)
        :withdraw_step(which) => expected.withdraw_step(which)
        :put_back_steps(which) => expected.put_back_steps(which)
        :read(house) => expected.read(house)
        :inspect(house) => expected.inspect(house)
        :list => expected.list()
        :add_remedy(which, draft, aimed_at) => expected.add_remedy(which, draft, aimed_at)
        :withdraw_remedy(which, draft, aimed_at) => expected.withdraw_remedy(which, draft, aimed_at)
        :values(draft, aimed_at, before_step) => expected.values(draft, aimed_at, before_step)
      }

      expected.check_steps()
      for house in House.all {
        expect stored(house.id) == expected.houses.get(house).map(it => it.line())
      }
    }
  })
}
