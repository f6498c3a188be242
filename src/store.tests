// Whatever the store writes has to be readable again. These tests give it any names and values,
// which a command line couldn't easily spell, and open it afresh for each call.
import json { Number, Sample, Tree }
import system { FakeDisk }
import ./fields { Hop, Name }
import ./lengths { Conversion }
import ./replacements { Replacements, Scalar }
import ./steps { Change, Nesting }

with Fs, Disk, FileInfo, FileControl = FakeDisk.new()

const store: Path = "store"

fn object_with(name: Str, value: Tree) -> Tree {
  var object = Sample.object([]).tree()
  _ = object.put(name, value)
  object
}

// Returns fields that have `value` at the end of the hops.
fn holding(value: Tree, hops: [Hop]) -> Tree {
  match hops.first() {
    none => value
    some(:member(name)) => object_with(name, holding(value, hops[1..]))
    some(:each_item) => :list([holding(value, hops[1..])])
  }
}

// Saves the fields, reads them through the step, and returns them as they're then stored.
fn stored_after(step: Step, fields: Tree) -> Tree {
  init(store)
  open(store).save("mill", Record { version: 0, fields })
  expect open(store).add_step(1, step) == :added
  upgraded = open(store).read("mill")
  expect open(store).inspect("mill") == upgraded
  upgraded.fields
}

test "any record that's saved reads back the same" (id: Id, members: List<(Text, Sample)>) {
  record = Record { version: 0, fields: Sample.object(members).tree() }
  init(store)
  open(store).save(id, record)
  expect open(store).ids() == [id]
  expect open(store).inspect(id) == record and open(store).read(id) == record
}

// A generated Tree never has a number or an object, so a default's value is drawn as a Sample.
type DrawnChange =
  | rename(Name)
  | default(Sample)
  | remove
  | convert(Conversion)
  | replace(List<(Sample, Sample)>)
  | nest(Nesting)

data DrawnStep { first: Name, rest: List<Hop>, change: DrawnChange, if_present: Bool }

// Keeps as many of the pairs as can go together.
fn usable_pairs(drawn: [(Sample, Sample)]) -> Replacements {
  var usable = Replacements.empty()
  for (first, second) in drawn {
    from = Scalar.of(first.tree()) else continue
    to = Scalar.of(second.tree()) else continue
    if usable.find(from) is none { usable.push(Pair { from, to }) }
  }

  usable
}

test "any steps that are registered read back the same" (drawn_steps: List<DrawnStep>) {
  init(store)
  var registered = List<Step>()
  for drawn in drawn_steps {
    field = Field { hops: [Hop.member(drawn.first)] + drawn.rest }
    change: Change = match drawn.change {
      :rename(to) => :rename(to)
      :default(sample) => :default(sample.tree())
      :remove => :remove
      :convert(conversion) => :convert(conversion)
      :replace(pairs) => :replace(usable_pairs(pairs))
      :nest(to) => :nest(to)
    }

    if steps.flaw(field, change) is not none { continue }
    step = Step { field, change, if_present: drawn.if_present }
    registered.push(step)
    expect open(store).add_step(registered.size, step, Assurances { is_again: true }) == :added
    expect open(store).add_step(registered.size, step) == :already_there
    expect open(store).schema.steps == registered
  }
}

test "any remedies read back the same, as they're added and withdrawn" (
  drawn: List<(Sample, Sample)>,
) {
  init(store)
  change = Change.convert(Conversion { from: :mm, to: :inch })
  step = Step { field: Field { hops: [:member("depth")] }, change, if_present: true }
  expect open(store).add_step(1, step) == :added
  remedies =
    usable_pairs(drawn).pairs.filter(it => not step.accepts(it.from) and step.accepts(it.to))
  for remedy in remedies { expect open(store).add_remedy(1, remedy) == remedy }
  for index, remedy in remedies {
    expect open(store).schema.remedies_for(1).pairs == remedies[index..]
    expect open(store).withdraw_remedy(1, remedy.from) == remedy
  }
}

test "a record reads back with any default, under any name" (name: Name, sample: Sample) {
  step = Step { field: Field { hops: [:member(name)] }, change: :default(sample.tree()) }
  expect stored_after(step, Sample.object([]).tree()) == object_with(name, sample.tree())
}

test "a record reads back with a field renamed to any name" (name: Name, sample: Sample) {
  step = Step { field: Field { hops: [:member("{name}!")] }, change: :rename(name) }
  expect stored_after(step, object_with("{name}!", sample.tree()))
    == object_with(name, sample.tree())
}

test "a record reads back with a field nested under any names" (to: Nesting, sample: Sample) {
  step = Step { field: Field { hops: [:member("{to.object}!")] }, change: :nest(to) }
  expect stored_after(step, object_with("{to.object}!", sample.tree()))
    == object_with(to.object, object_with(to.name, sample.tree()))
}

test "a record reads back with any converted length" (
  digits: Int,
  exponent: Exponent,
  conversion: Conversion,
) {
  if conversion.from == conversion.to { return }
  length = Number.of("{digits}e{exponent}") else panic("not a number")
  converted = conversion.apply(length) catch :inexact { return }
  step = Step { field: Field { hops: [:member("depth")] }, change: :convert(conversion) }
  expect stored_after(step, object_with("depth", :number(length)))
    == object_with("depth", :number(converted))
}

type Exponent = Int where -1000 <= it <= 1000

// Generated values never come near the limit of 100 levels.
test "a default is refused just when its field and its value together nest too deeply" {
  hop = each(Hop.member("in"), Hop.each_item)
  field_levels = each(2, 50, 99, 100)
  way = [Hop.member("top")] + List.filled(field_levels - 2, hop)
  field = Field { hops: way + [:member("x")] }
  deepest = holding(:null, List.filled(100 - field_levels, hop))
  expect steps.flaw(field, :default(holding(deepest, [hop]))) is not none

  step = Step { field, change: :default(deepest) }
  expect stored_after(step, holding(Sample.object([]).tree(), way)) == holding(deepest, field.hops)
}

test "a record that's too deep to read back isn't saved" {
  init(store)
  fields = holding(:null, List.filled(101, Hop.member("in")))
  expect open(store).save("mill", Record { version: 0, fields }) fails Problem.too_deep("mill", 0)
  expect open(store).ids().is_empty()
}
