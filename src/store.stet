// The storage engine. A store is a folder with a file for each record:
//
//     records/ID.json
//
// Every change replaces one whole file by a rename, so a crash leaves the old file or the new one,
// and there's nothing to recover.
import io
import ./records { Id, Record, Version }

pub type Problem =
  | not_a_store(folder: Text)
  | no_record(id: Id)
  | damaged(file: Text, reason: Text)
  | unknown_version(id: Id, version: Version, latest: Version)

pub Problem is Shown {
  fn text(self) -> Text {
    match self {
      :not_a_store(folder) => "there's no store at {folder} (init makes one)"
      :no_record(id) => "there's no record {id}"
      :damaged(file, reason) => "{file} is damaged: {reason}"
      :unknown_version(id, version, latest) =>
        "{id} is at version {version}, but the store's latest version is {latest}"
    }
  }
}

// Other runs wait for as long as a Store is kept.
pub type Store { folder: Path, lock: io.Lock }

// Makes an empty store. One that's already there is left as it is.
pub fn init(folder: Path) { io.make_folders("{folder}/records") }

pub fn open(folder: Path) -> Store {
  if not io.exists("{folder}/records") { fail Problem.not_a_store(folder.display()) }
  Store { folder, lock: io.lock("{folder}/") }
}

// Adds a record or replaces it. It's stored at the version that it names.
pub fn Store.save(self, id: Id, record: Record) {
  if record.version > 0 { fail Problem.unknown_version(id, record.version, 0) }
  io.save(@record_file(id), record.line())
}

// Returns a record as it's stored.
pub fn Store.inspect(self, id: Id) -> Record {
  file = @record_file(id)
  saved = io.read(file) catch io.Error { reason: :missing, .. } { fail Problem.no_record(id) }
  records.parse(saved) catch e { fail Problem.damaged(file.display(), e.public_message()) }
}

fn Store.record_file(self, id: Id) -> Path { "{@folder}/records/{id}.json" }
