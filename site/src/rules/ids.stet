// Ids for new things. An area's or a module's is drawn at random, since a form in another tab may
// still name one that has been deleted or undone. Nothing names an entry, so its id is only counted
// up, and can be given out again.

// A form gives this id to something new, and saving gives it one of its own.
pub const unsaved = 0

pub const most_random_ids = 1 << 50
pub type RandomId = Int where 1 <= it <= most_random_ids

// A backup can have any ids, even the one that's wanted.
pub fn first_free(taken: [Int], wanted: Int) -> Int {
  require wanted > unsaved
  claim result > unsaved and not taken.has(result)

  var id = wanted
  while taken.has(id) { id += 1 }

  id
}
