// The stores that several tests start from, and the commands that they try on each.
import server/scenarios { remove_file, write_file }
import ../main { add_remedies, add_steps, record, save, steps_file, with_store }

// The commands whose replies show what a store holds.
pub const looks: List<Text> = ["steps", "list", "inspect mill"]

// Runs a test on a store whose one record is two steps behind. Either step would show if it were
// applied twice.
pub fn with_old_record(scene: fn()) {
  with_store(() => {
    save("mill", 0, `{"depth":4}`)
    add_steps(["convert depth inch mm", "convert depth mm cm"])
    write_file("new.json", record(1, `{"depth":50}`))
    scene()
  })
}

// Commands to cut off or to race, in the store that `with_old_record` makes.
pub table OldRecordCommand | arguments: Str {
  read                     | "read mill"
  save_over                | "save mill new.json"
  save_new                 | "save barn new.json"
  add_step                 | "add-step 3 convert depth cm m"
  withdraw_step            | "withdraw-step 2"
  list                     | "list"
}

// Runs a test on a store with two records that don't fit its step. One of them has a remedy.
pub fn with_stuck_records(scene: fn()) {
  with_store(() => {
    save("mill", 0, `{"depth":true}`)
    save("barn", 0, `{"depth":null}`)
    add_steps(["convert depth inch mm"])
    add_remedies(["1 true 4"])
    scene()
  })
}

pub const remedy_commands: List<Text> = ["add-remedy 1 null 0", "withdraw-remedy 1 true"]

// Runs a test on a store that has lost its steps.json, after one record went through a conversion.
pub fn with_steps_deleted(scene: fn()) {
  with_store(() => {
    add_steps(["convert depth inch mm"])
    save("barn", 0, `{"depth":6}`)
    save("mill", 1, `{"depth":101.6}`)
    remove_file(steps_file)
    scene()
  })
}

pub const retyped_step = "add-step 1 convert depth inch mm --lost"
