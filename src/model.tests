// A slow, plain model of the store, written from the spec and sharing no code with it. A record is
// a list of walls, and each wall has whole numbers under a few names.

pub type Key = a | b | c
pub type House = mill | barn

pub type Action = rename(Key, Key) | default(Key, u8) | remove(Key) | cm_to_mm(Key)

pub data ModelStep { action: Action, if_present: Bool }

pub type Wall = Map<Key, Int>

pub data ModelRecord { version: Size, walls: List<Wall> }

pub fn ModelStep.arguments(self) -> Text {
  words = match @action {
    :rename(key, to) => "rename walls[].{key.name} {to.name}"
    :default(key, value) => "default walls[].{key.name} {value}"
    :remove(key) => "remove walls[].{key.name}"
    :cm_to_mm(key) => "convert walls[].{key.name} cm mm"
  }

  if @if_present { "{words} --if-present" } else { words }
}

pub fn ModelStep.is_pointless(self) -> Bool { @action is :rename(key, to) and key == to }

// Returns false if the wall doesn't fit.
fn ModelStep.change(self, edit wall: Wall) -> Bool {
  match @action {
    :default(key, value) => if not wall.has(key) { wall[key] = value }
    :rename(key, _) | :remove(key) | :cm_to_mm(key) if not wall.has(key) => return @if_present
    :rename(key, to) => {
      if wall.has(to) { return false }
      wall[to] = wall[key]
      wall.retain((other, _) => other != key)
    }
    :remove(key) => wall.retain((other, _) => other != key)
    :cm_to_mm(key) => wall[key] *= 10
  }

  true
}

// Returns the number of the step that fails, if one does, and then changes nothing.
pub fn ModelRecord.catch_up(edit self, steps: [ModelStep]) -> Int? {
  var walls = copy @walls
  for index, step in steps {
    if index < @version { continue }
    for edit wall in walls {
      if not step.change(edit wall) { return index + 1 }
    }
  }

  self = ModelRecord { version: steps.size, walls }
  none
}

pub fn ModelRecord.fields(self) -> Text {
  walls = @walls.map(wall => "\{" + wall.map((key, n) => "\"{key.name}\":{n}").join(",") + "}")
  "\{\"walls\":[{walls.join(",")}]}"
}
