// What the tests in steps/ share.
import ./replacements { Pair, tree }

fn step(field: Str, change: Change, if_present: Bool = false) -> Step {
  Step { field: Field.read(field) else panic("not a field"), change, if_present }
}

// Reads values that are typed as on the command line, as in `1 2 2 1`.
fn pairs(typed: Str) -> Replacements {
  given = typed.words().list().chunks(2).map(it => Pair { from: tree(it[0]), to: tree(it[1]) })
  Replacements.from_pairs(given) else panic("two OLDs match")
}

// Returns the fields after the step, or why they don't fit it.
fn outcome(step: Step, fields: Str, remedies: Str = "") -> Text {
  step.apply(tree(fields), pairs(remedies)).json() catch misfit { "{misfit}" }
}

const inches_to_mm = Change.convert(Conversion { from: :inch, to: :mm })
const mm_to_inches = Change.convert(Conversion { from: :mm, to: :inch })
const into_loft = Change.nest(Nesting { object: "loft", name: "depth" })
