import ./fields { Field }
import ./replacements { tree }
import ./steps { Misfit, Nesting, Step }

// Its one step takes the field `a` a level deeper.
fn nesting_schema() -> Schema {
  var schema = Schema.empty()
  change = steps.Change.nest(Nesting { object: "b", name: "c" })
  _ = schema.register(1, Step { field: Field { hops: [:member("a")] }, change }, is_again: false)
  schema
}

fn record(version: Int, fields: Str) -> Record { Record { version, fields: tree(fields) } }

test "whatever the goal, a record gets there, is stuck or is already beyond it" {
  (stored, trial) = each(
    (record(0, `{"a":1}`), Trial.reached(record(1, `{"b":{"c":1}}`))),
    (record(1, `{"a":1}`), Trial.reached(record(1, `{"a":1}`))),
    (
      record(0, `{}`),
      Trial.stuck(Stuck { number: 1, misfit: Misfit { place: "a", reason: :missing } }),
    ),
    (record(2, `{"a":1}`), Trial.already_beyond),
  )
  expect try_steps(nesting_schema(), stored, each(Goal.all)) == trial
}

test "the limits only hold at the latest version" {
  deepest = record(0, "\{\"a\":{"[".repeat(99)}{"]".repeat(99)}}")
  expect try_steps(nesting_schema(), deepest, :latest_version) is :over_a_limit(_)
  expect try_steps(nesting_schema(), deepest, :before_a_step) is :reached(_)
}
