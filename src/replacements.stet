// The pairs of OLD and NEW values in a `replace` step, or in a conversion's remedies.
import json { Json, Tree }
import ./lengths

pub type Scalar = Tree where it is not :list(_) | :object(_), "can't be a list or an object"

pub data Pair { from: Scalar, to: Scalar }

pub Pair is Json

// All that matters of a value when it's matched.
type Meaning = null | bool(Bool) | number(Text) | overlong_number(Text) | text(Text) | no_scalar

fn meaning(value: Tree) -> Meaning {
  match value {
    :null => :null
    :bool(flag) => :bool(flag)
    :number(number) if lengths.plain_spelling(number) is some(plain) => :number(plain)
    :number(number) => :overlong_number(number.source)
    :text(text) => :text(text)
    :list(_) | :object(_) => :no_scalar
  }
}

// Numbers match by value, except that one beyond a conversion's limits only matches its spelling.
pub fn matches(scalar: Scalar, value: Tree) -> Bool {
  claim if scalar == value { result }
  claim if result {
    scalar == value or (scalar is :number(_) and value is :number(_))
  }

  meaning(scalar) == meaning(value)
}

// Pairs in the order that they were given. No two of their OLDs match.
pub type Replacements { pub readonly pairs: List<Pair>, positions: Map<Meaning, Size> }
  claim every at, pair in @pairs { @positions.get(meaning(pair.from)) == at }
  claim every key, at in @positions { at < @pairs.size and meaning(@pairs[at].from) == key }

pub Replacements is StandIn {
  rejection = "can't have two values to replace that match"

  fn stand_in(self) -> List<Pair> { @pairs }
  fn from_stand_in(take pairs: List<Pair>) -> Replacements? { Replacements.from_pairs(pairs) }
}

pub fn Replacements.empty() -> Replacements { Replacements { pairs: [], positions: Map() } }

pub fn Replacements.from_pairs(pairs: [Pair]) -> Replacements? {
  claim if result is some(made) { identical(made.pairs[..], pairs) }
  claim (result is none) == any later in 0..pairs.size {
    any earlier in 0..later { matches(pairs[earlier].from, pairs[later].from) }
  }

  var replacements = Replacements.empty()
  for pair in pairs {
    if replacements.find(pair.from) is not none { return none }
    replacements.push(pair)
  }

  replacements
}

// Returns the pair whose OLD matches the value.
pub fn Replacements.find(self, value: Tree) -> read Pair? {
  claim if result is some(pair) { @pairs.has(pair) and matches(pair.from, value) }
  claim every pair in @pairs {
    if matches(pair.from, value) { result == pair }
  }

  @pairs[try @positions.get(meaning(value))]
}

pub fn Replacements.push(edit self, pair: Pair) {
  proved require @find(pair.from) is none
  claim identical(@pairs, old @pairs + [pair])

  @positions[meaning(pair.from)] = @pairs.size
  @pairs.push(pair)
}

// Returns all the pairs but the one whose OLD matches the value.
pub fn Replacements.without(self, value: Tree) -> Replacements {
  claim result.pairs == @pairs.filter(pair => not matches(pair.from, value))

  Replacements.from_pairs(@pairs.filter(pair => not matches(pair.from, value)))
    else panic("no two of these OLDs matched before")
}

// Whether `after` is the NEW of the pair whose OLD matches `before`, or is `before` if none does.
pub spec fn Replacements.gives(self, before: Tree, after: Tree) -> Bool {
  (any pair in @pairs { matches(pair.from, before) and after == pair.to })
    or (after == before and every pair in @pairs { not matches(pair.from, before) })
}
