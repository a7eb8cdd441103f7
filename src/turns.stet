// Every write goes through here, so that a long one can have the store to itself. The store lets a
// write that has waited 10 s go first, and then refuses the change that kept it waiting.
import error
import tasks
import server/http { Request, Response }
import server/saved_state { Author, Edit }
import ./state { database, State }

// The most that a request which writes alone may take.
pub const time_alone = 5m

// The time that the server gives other requests. Their wait for a turn doesn't count toward it.
const usual_time = 30s

const turn_ended = tasks.Notify.new()

pub locked port Turns = Writers

// No write joins `together` while one is `alone`, which starts once they have all left.
pub port type Writers { together: Set<tasks.Notify> = Set(), alone: tasks.Notify? = none }

pub fn Writers.new() -> Writers { Writers {} }

internal fn Writers.join(edit self, id: tasks.Notify) -> Bool {
  if @alone is none { @together.add(id) }
  @alone is none
}

internal fn Writers.reserve(edit self, id: tasks.Notify) -> Bool {
  if @alone is none { @alone = id }
  @alone == id and @together.is_empty()
}

internal fn Writers.leave(edit self, id: tasks.Notify) {
  _ = @together.swap_remove(id)
  if @alone == id or (@alone is not none and @together.is_empty()) { turn_ended.wake_all() }
  if @alone == id { @alone = none }
}

// It's made before the turn is asked for, so that a request which is stopped never keeps one.
unique type Turn { id: tasks.Notify } cleanup Turns.leave(id)

// This is `database.write`, except that it first waits for any write that's alone.
pub fn write(request: Request, by: any Author, change: Edit<State, Response>) -> Response {
  turn = Turn { id: tasks.Notify.new() }
  if Turns.join(turn.id) { return database.write(request, by, change) }
  if not tasks.uncanceled(
    time_alone,
    () => turn_ended.wait_until(test: () => Turns.join(turn.id)),
  ) {
    fail error.unavailable()
  }

  tasks.uncanceled(usual_time, () => database.write(request, by, change))
}

// For a change that may take over 10 s. It waits for the writes that have begun, and holds off the
// rest until it ends.
pub fn write_alone(request: Request, by: any Author, change: Edit<State, Response>) -> Response {
  turn = Turn { id: tasks.Notify.new() }
  if not turn_ended.wait_until(test: () => Turns.reserve(turn.id)) { fail error.unavailable() }
  database.write(request, by, change)
}
