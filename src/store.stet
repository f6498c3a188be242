// The storage engine. A store is a folder with a file for the steps and their remedies, and one for
// each record:
//
//     steps.json
//     records/ID.json
//
// Every change replaces one whole file by a rename, so a crash leaves the old file or the new one,
// and there's nothing to recover.
import io
import json
import ./fields { Field }
import ./records { Id, Record, Version, max_levels }
import ./replacements { Pair }
import ./schema { Refusal, Schema, StepNumber, Stuck }
import ./steps { Step }
import ./tallies { Tally }
import ./trials { Goal, try_steps }

pub type Problem =
  | not_a_store(folder: Text)
  | steps_missing(folder: Text)
  | no_record(id: Id)
  | inaccessible(io.Error)
  | damaged(file: Text, reason: Text)
  | unknown_version(id: Id, version: Version, latest: Version)
  | stuck(id: Id, version: Version, at: Stuck, summary: Text)
  | too_large(id: Id, version: Version)
  | too_deep(id: Id, version: Version)

pub Problem is Shown {
  fn text(self) -> Text {
    match self {
      :not_a_store(folder) => "there's no store at {folder} (init makes one)"
      :steps_missing(folder) => "{folder} has records but no steps.json. "
        + "Put that file back, or add each step again with --lost, from step 1"
      :no_record(id) => "there's no record {id}"
      :inaccessible(error) => "{error}"
      :damaged(file, reason) => "{file} is damaged: {reason}"
      :unknown_version(id, version, latest) =>
        "{id} is at version {version}, but the store's latest version is {latest}"
      :stuck(id, version, at, summary) =>
        "{id} is left at version {version}: step {at.number} ({summary}) failed: {at.misfit}"
      :too_large(id, version) =>
        "{id} is left as it was: at version {version} it would be too large to read back"
      :too_deep(id, version) =>
        "{Problem.too_large(id, version)}, with fields nested over {max_levels} levels deep"
    }
  }
}

// What the user vouches for in adding a step. Each lifts one refusal, and isn't part of the step.
pub data Assurances {
  is_lost: Bool = false,   // It's the very step that had this number, before steps were lost.
  is_again: Bool = false,  // If it's a reconversion, that's meant.
}

// A step is added in vain if it finds nothing to work on in the stored records.
pub type Registration = added | added_in_vain | already_there

// What reading a record would come to.
pub type Status = readable(Version) | unreadable(Problem)

// Other runs wait for as long as a Store is kept.
pub type Store { folder: Path, lock: io.Lock, pub readonly schema: Schema }

// Makes an empty store. One that's already there is left as it is.
pub fn init(folder: Path) {
  // It takes the lock, and only writes if it then finds no steps and no records.
  claim before write_schema(at, schema) {
    at == folder
      and schema.steps.is_empty()
      and last io.exists(steps_file(folder)) returned false
      and has_found_no_records(folder)
  }

  claim before io.exists(_) { is_locked(folder) }
  claim before io.list_names(_) { is_locked(folder) }

  // The store has reached the disk, whoever made it.
  claim if succeeds {
    io.make_folders(records_folder(folder), true) returned _
      and (write_schema returned _ or io.sync(folder) returned _)
  }

  io.make_folders(records_folder(folder))
  _lock = io.lock(lock_path(folder))
  if io.exists(steps_file(folder)) { return io.sync(folder) }

  // Numbering the steps afresh would give these records' versions another meaning.
  if has_records(folder) { fail Problem.steps_missing(folder.display()) }
  write_schema(folder, Schema.empty())
}

// With `is_lost`, a folder that has records but no steps.json opens as a store with no steps.
pub fn open(folder: Path, is_lost: Bool = false) -> Store {
  // It takes the lock, then syncs both folders, and only then reads any file.
  claim before io.sync(_) { is_locked(folder) }
  claim before io.read(_, _) { is_synced(folder) }

  // With `is_lost` it may read no file at all, and has to have synced the folders all the same.
  claim before read_schema(_) { is_synced(folder) }

  // The steps are the file's, unless they're said to be lost and there's no such file.
  claim if succeeds { result.folder == folder and read_schema returned _ }
  claim if succeeds {
    (last io.read(steps_file(folder)) returned saved
        and identical(json.decode_saved<Schema>(saved), result.schema))
      or (is_lost
        and last io.exists(steps_file(folder)) returned false
        and result.schema.steps.is_empty())
  }

  // It only points to `init` where that wouldn't refuse for the records' sake.
  claim if fails Problem.not_a_store(_) { has_found_no_records(folder) }

  if not io.exists(steps_file(folder)) and not has_records(folder) {
    fail Problem.not_a_store(folder.display())
  }

  lock = io.lock(lock_path(folder))

  // A run that was cut off may have renamed a file and not synced its folder. We'd see the new file
  // and show it or build on it, but a power cut could still take it away, and so leave a record at
  // a version that has no step.
  io.sync(folder)
  io.sync(records_folder(folder))

  // Another run may have written steps.json while this one waited for the lock.
  saved = read_schema(folder)
  if saved is none and not is_lost { fail Problem.steps_missing(folder.display()) }
  Store { folder, lock, schema: saved else Schema.empty() }
}

// Any name counts, since it may be a record's file that has been misnamed.
fn has_records(folder: Path) -> Bool {
  names = io.list_names(records_folder(folder)) catch e {
    if e.reason is :missing | :not_folder { return false }
    fail e
  }

  not names.is_empty()
}

fn read_schema(folder: Path) -> Schema? {
  file = steps_file(folder)
  if not io.exists(file) { return none }
  json.decode_saved<Schema>(io.read(file)) catch json.Error(e) {
    fail Problem.damaged(file.display(), e.public_message())
  }
}

// Registers a step. No record changes until it's read.
pub fn Store.add_step(
  take self,
  number: StepNumber,
  step: Step,
  assured: Assurances = Assurances {},
) -> Registration {
  // All that's saved is the steps that were there, with this one added if its number is new.
  claim before write_schema(at, saved) {
    at == @folder
      and saved.steps.get(number - 1) == step
      and identical(saved.remedies, @schema.remedies)
      and identical(
        saved.steps,
        if number == @schema.steps.size + 1 { @schema.steps + [step] } else { @schema.steps },
      )
  }

  // A new step never gets a number that a record has been through. Each record that was listed has
  // been found not to have reached it, or couldn't be inspected.
  claim before write_schema(_, _) {
    assured.is_lost
      or number <= @schema.latest()
      or (last Store.ids returned ids and every id in ids {
        (any Store.inspect(_, seen) returned record { seen == id and record.version < number })
          or Store.inspect(id: id) failed _
      })
  }

  // Without `is_again`, no new step is a reconversion. Just such a step gets this refusal, which
  // names the earlier conversion.
  claim before write_schema(_, _) {
    assured.is_again or number <= @schema.latest() or not @schema.is_reconversion(step)
  }

  claim (fails Refusal.reconversion(_, _, _))
    == (not assured.is_again and number == @schema.latest() + 1 and @schema.is_reconversion(step))
  claim if fails Refusal.reconversion(earlier, _, _) { @schema.is_reconversion_of(earlier, step) }

  // This is the likeliest reconversion: the last step, typed once more under the next number. The
  // claims above only cover it if `is_reconversion` is right, and this one doesn't rely on that.
  claim before write_schema(_, _) {
    if step.change is :convert(_) and @schema.steps.last() == step {
      assured.is_again or number <= @schema.latest()
    }
  }

  // Steps are only said to be lost on the evidence of a record, and only of a new step.
  claim if fails Refusal.steps_lost(_, id, version) {
    not assured.is_lost
      and number == @schema.latest() + 1
      and last Store.inspect(id: id) returned record
      and record.version == version
      and version >= number
  }

  claim if fails Refusal(_) { write_schema never called }
  claim if succeeds { write_schema returned _ }

  // The schema's own refusals come before any talk of lost steps.
  var updated = copy @schema
  is_new = updated.register(number, step, assured.is_again)

  // The check for lost steps and the search behind the warning share one reading of the records.
  var search = Search.none_judged
  if is_new and not assured.is_lost {
    for id in @ids() {
      stored = @inspect(id) catch _ { continue }  // One bad file mustn't stop every new step.
      check_no_steps_lost(number, id, stored)
      search = @search_for_work(search, step, stored)
    }
  }

  write_schema(@folder, updated)
  if not is_new { return :already_there }
  if search is :found_nothing { :added_in_vain } else { :added }
}

// A record that has reached a new step's number has been through a lost step with that number, and
// would skip the new one.
fn check_no_steps_lost(number: StepNumber, id: Id, stored: Record) {
  if stored.version >= number { fail Refusal.steps_lost(number, id, stored.version) }
}

// Whether a new step has anything to work on, in the records that have been judged so far.
type Search = none_judged | found_nothing | found_work

// Carries the search on to one more record, as it would be just before the new step. Only a step
// with `if_present` needs this, since any other one shows a misspelled field by not fitting.
fn Store.search_for_work(self, so_far: Search, step: Step, take stored: Record) -> Search {
  if not step.if_present or so_far is :found_work { return so_far }
  :reached(ready) = try_steps(@schema, stored, :before_a_step) else return so_far
  if step.finds_nothing(ready.fields) { :found_nothing } else { :found_work }
}

// Fails if any record can't be inspected, since that one may have been through the step.
pub fn Store.withdraw_step(take self, number: StepNumber) {
  // All that's saved is the steps that were there without the last, once each record that was
  // listed has been inspected and found not to have reached it.
  claim before write_schema(at, saved) {
    at == @folder
      and number == @schema.steps.size
      and identical(saved.steps[..], @schema.steps[..number - 1])
      and saved.keeps_other_remedies(@schema, number)
      and last Store.ids returned ids
      and every id in ids {
        any Store.inspect(_, seen) returned record { seen == id and record.version < number }
      }
  }

  claim if succeeds { write_schema returned _ }

  versions = @ids().map(id => @inspect(id).version)
  @schema.withdraw(number, versions)
  write_schema(@folder, @schema)
}

// Returns the remedy as it was first given. A retry has nothing to save, even after a run that was
// cut off, since opening the store has synced it.
pub fn Store.add_remedy(take self, number: Int, remedy: Pair) -> Pair {
  claim before write_schema(at, saved) {
    at == @folder
      and @schema.allows_remedy(number, remedy)
      and saved.has_added(@schema, number, remedy)
  }

  claim if fails Refusal(_) { write_schema never called }
  claim if succeeds {
    write_schema returned _ or @schema.remedies_for(number).pairs.has(result)
  }

  if @schema.add_remedy(number, remedy) is some(earlier) { return earlier }
  write_schema(@folder, @schema)
  remedy
}

// Returns the remedy that was withdrawn. Records that it has freed keep their values.
pub fn Store.withdraw_remedy(take self, number: Int, value: json.Tree) -> Pair {
  claim before write_schema(at, saved) {
    at == @folder and saved.has_withdrawn(@schema, number, value)
  }

  claim if fails Refusal(_) { write_schema never called }
  claim if succeeds { write_schema returned _ }

  remedy = @schema.withdraw_remedy(number, value)
  write_schema(@folder, @schema)
  remedy
}

// Adds a record or replaces it. It's stored at the version that it names.
pub fn Store.save(self, id: Id, record: Record) {
  claim if succeeds { Store.write_record(id: id, record: record) returned _ }

  if record.version > @schema.latest() { fail @version_problem(id, record.version) }
  if not record.is_readable() { fail limit_problem(id, record) }
  @write_record(id, record)
}

// Returns a record at the latest version, and saves it if it wasn't there yet. All of its missing
// steps are applied in memory and saved at once, so it never rests between two of them.
pub fn Store.read(self, id: Id) -> Record {
  // All that's saved is the stored record, upgraded once. So a misfit saves nothing.
  claim before Schema.upgrade(by, given) {
    identical(by, @schema) and last Store.inspect(id: id) returned given
  }

  claim Schema.upgrade.calls.size <= 1
  claim before Store.write_record(_, _, record) { last Schema.upgrade returned record }

  // What's returned is that upgrade, and it has been saved if it's new.
  claim if succeeds {
    last Schema.upgrade returned result
      and result.version == @schema.latest()
      and last Store.inspect returned was
      and (was.version == result.version or Store.write_record returned _)
  }

  // A misfit is reported just when a step fails, and is that step's.
  claim every Schema.upgrade failed at {
    fails Problem.stuck(named, _, told, summary)
      and named == id
      and identical(told, at)
      and summary == @schema.steps[at.number - 1].summary()
  }

  claim if fails Problem.stuck(_, _, _, _) { Schema.upgrade failed _ }

  stored = @inspect(id)
  version = stored.version
  upgraded = @upgrade(id, stored)
  if upgraded.version != version { @write_record(id, upgraded) }
  upgraded
}

// Returns a record as it's stored.
pub fn Store.inspect(self, id: Id) -> Record {
  claim if succeeds {
    last io.read(@record_file(id)) returned saved and identical(records.parse(saved), result)
  }

  file = @record_file(id)
  saved = io.read(file) catch e {
    fail if e.reason is :missing { Problem.no_record(id) } else { Problem.inaccessible(e) }
  }

  records.parse(saved) catch e { fail Problem.damaged(file.display(), e.public_message()) }
}

// Returns the ids in order. It leaves out other files, such as the hidden one from a killed save.
pub fn Store.ids(self) -> List<Id> {
  // No record's file is overlooked.
  claim if succeeds {
    last io.list_names(records_folder(@folder)) returned names and every name in names {
      if name.strip_suffix(".json") is some(stem) and Id.of(stem) is some(id) { result.has(id) }
    }
  }

  names = io.list_names(records_folder(@folder))
  names.filter_map(name => Id.of(try name.strip_suffix(".json"))).sorted()
}

// Tries a record's missing steps, and saves nothing.
pub fn Store.status(self, id: Id) -> Status {
  stored = @inspect(id) catch problem { return :unreadable(problem) }
  version = stored.version
  _ = @upgrade(id, stored) catch problem { return :unreadable(problem) }
  :readable(version)
}

// Counts what a field would hold at the latest version, or just before a step, and saves nothing.
pub fn Store.values(self, field: Field, before_step: Int?) -> Tally {
  schema = if before_step is some(number) { @schema.short_of(number) } else { @schema }
  goal: Goal = if before_step is none { :latest_version } else { :before_a_step }
  var tally = Tally.new()
  for id in @ids() {
    if @record_at(goal, id, schema) is some(record) {
      tally.count(record.fields, field.hops)
    } else {
      tally.leave_out_record()
    }
  }

  tally
}

// Returns none for whatever keeps a record from the goal, since `values` gives no reasons.
fn Store.record_at(self, goal: Goal, id: Id, schema: Schema) -> Record? {
  stored = @inspect(id) catch _ { return none }
  :reached(record) = try_steps(schema, stored, goal) else return none
  record
}

// Returns a record as it would be at the latest version, or fails with what `read` and `list` say.
fn Store.upgrade(self, id: Id, take stored: Record) -> Record {
  version = stored.version
  match try_steps(@schema, stored, :latest_version) {
    :reached(upgraded) => upgraded
    :already_beyond => fail @version_problem(id, version)
    :stuck(at) => fail Problem.stuck(id, version, at, @schema.steps[at.number - 1].summary())
    :over_a_limit(upgraded) => fail limit_problem(id, upgraded)
  }
}

fn Store.version_problem(self, id: Id, version: Version) -> Problem {
  :unknown_version(id, version, @schema.latest())
}

// A small record can grow without limit, as when a long default goes into each item of a list.
// Each `nest` step can also make it a level deeper.
fn limit_problem(id: Id, record: Record) -> Problem {
  if record.exceeds_max_levels() {
    :too_deep(id, record.version)
  } else {
    :too_large(id, record.version)
  }
}

fn Store.write_record(self, id: Id, record: Record) {
  // No record is stored at a version that has no step, or beyond what can be read back.
  proved require record.version <= @schema.latest() and record.is_readable()
  claim before io.save(file, text, _) { file == @record_file(id) and text == record.line() }
  claim if succeeds { io.save returned _ }

  io.save(@record_file(id), record.line())
}

fn write_schema(folder: Path, schema: Schema) {
  claim before io.save(file, text, _) {
    file == steps_file(folder) and json.decode_saved<Schema>(text) == schema
  }

  claim if succeeds { io.save returned _ }

  // Steps that couldn't be read again would stop every command, so that's checked each time.
  text = "{json.pretty(json.encode(schema))}\n"
  read_back = json.decode_saved<Schema>(text) catch _ { panic("the steps can't be read back") }
  if read_back != schema { panic("the steps read back differently") }
  io.save(steps_file(folder), text)
}

spec fn is_locked(folder: Path) -> Bool {
  any io.lock(path, _, is_shared) returned _ { path == lock_path(folder) and not is_shared }
}

spec fn is_synced(folder: Path) -> Bool {
  io.sync(folder) returned _ and io.sync(records_folder(folder)) returned _
}

pub spec fn has_read_steps(folder: Path) -> Bool { io.read(steps_file(folder)) returned _ }

spec fn has_found_no_records(folder: Path) -> Bool {
  (last io.list_names(records_folder(folder)) returned names and names.is_empty())
    or any io.list_names(listed) failed e {
      listed == records_folder(folder) and e.reason is :missing | :not_folder
    }
}

fn lock_path(folder: Path) -> Path { "{folder}/" }
fn steps_file(folder: Path) -> Path { "{folder}/steps.json" }
fn records_folder(folder: Path) -> Path { "{folder}/records" }
fn Store.record_file(self, id: Id) -> Path { "{records_folder(@folder)}/{id}.json" }
