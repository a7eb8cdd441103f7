type Writer = a | b | c | d
type Step = join(Writer) | reserve(Writer) | leave(Writer)

test "nothing is written beside a write that's alone, and no turn outlasts its writer" (
  steps: [Step; 40],
) {
  ids = Writer.all.map(_ => tasks.Notify.new())
  var writers = Writers()
  var is_alone = Map<Writer, Bool>()  // It has those who are writing now.
  for step in steps {
    match step {
      :join(it) | :reserve(it) if is_alone.has(it) => {}
      :join(it) => if writers.join(ids[Int(it)]) { is_alone[it] = false }
      :reserve(it) => if writers.reserve(ids[Int(it)]) { is_alone[it] = true }
      :leave(it) => {
        writers.leave(ids[Int(it)])
        _ = is_alone.swap_remove(it)
      }
    }

    if is_alone.values().has(true) { expect is_alone.size == 1 }
  }

  for id in ids { writers.leave(id) }
  newcomer = tasks.Notify.new()
  expect if each(true, false) { writers.join(newcomer) } else { writers.reserve(newcomer) }
}
