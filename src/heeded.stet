// The last warning that someone went ahead after. It's saved in the same change as their removal,
// so that `State.rules` can tell a loss that they were shown from one that they weren't.
import server/store

// `lost` has students' ids. `number` counts the warnings, to tell a new one from an old one.
pub type Heeded { number: Int = 0, lost: List<Text> = [] }

pub Heeded is store.Row

pub fn Heeded.new() -> Heeded { Heeded {} }

// Only removing.remove may call this, as a claim in main.stet says.
pub fn Heeded.record(edit self, take lost: List<Text>) {
  claim every id: Text { @has_just_named(id, since: old self) == (old lost).has(id) }

  self = Heeded { number: @number + 1, lost }
}

pub fn Heeded.has_just_named(self, student_id: Str, since: Heeded) -> Bool {
  // An earlier change's warning excuses nothing.
  claim if identical(self, since) { not result }

  @number > since.number and @lost.has(student_id)
}
