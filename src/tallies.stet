// Counts the values that a field holds, over many records.
import json { Tree }
import ./fields { Hop }

// Values are told apart by their JSON, so 4 and 4.0 are counted separately.
pub type Tally { counts: Map<Text, Int>, left_out: Int }

pub fn Tally.new() -> Tally { Tally { counts: Map(), left_out: 0 } }

// Counts what's at each place that the hops lead to from `value`.
pub fn Tally.count(edit self, value: Tree, hops: [Hop]) {
  match (hops.first(), value) {
    (none, _) => @counts.increment(value.json())
    (some(:each_item), :list(items)) => for item in items { @count(item, hops[1..]) }
    (some(:each_item), _) => {}
    (some(:member(name)), _) => if value.get(name) is some(member) { @count(member, hops[1..]) }
  }
}

pub fn Tally.leave_out_record(edit self) { @left_out += 1 }

pub fn Tally.lines(self) -> Text {
  var lines = ""
  for entry in @counts.entry_list().sorted_by(entry => (-entry.value, entry.key[..])) {
    lines.add("{entry.value} {entry.key}\n")
  }

  if @left_out > 0 { lines.add("records left out: {@left_out}\n") }
  lines
}
