test "something new gets an id of its own, whichever are taken" (
  taken: List<Int>,
  wanted: RandomId,
) {
  id = first_free(taken, wanted)
  expect id > unsaved and not taken.has(id) and (id == wanted or taken.has(wanted))
}
