// Helpers for small nights that are worked out by hand, in which it's 19:00.
import error
import ./desk
import ./editor { Shift }
import ./forecast { Outlook, Reason, Schedule }
import ./made_up { add_expected, add_page, minute }
import ./state { State }
import ./task { Task }
import ./under_way { finish_unmeasured }

// So long after 19:00.
pub fn evening(minutes: Int, seconds: Int = 0) -> Moment {
  minute(19 * 60 + minutes) + seconds * 1s
}

pub fn ann_and_bo(arrive: Moment, leave: Moment) -> State {
  var state = State {}
  for id in ["ann", "bo"] {
    desk.set_shifts(edit state, id, [Shift { starts_at: arrive, ends_at: leave }], arrive)
  }

  state
}

// Ann and Bo are newcomers who stay until 22:00, and Front has one story of 500 words.
pub fn newcomers(arrive: Moment, closes_at: Moment) -> State {
  var state = ann_and_bo(arrive, leave: evening(180))
  add_page(edit state, "front", closes_at, [("wes", 500)])
  state
}

// Ann and Bo have been there since 18:00. Front's only story has 500 words, and is due at 19:30.
pub fn awaiting_front(
  closes_at: Moment,
  author: Str = "wes",
  leave: Moment = evening(180),
) -> State {
  var state = ann_and_bo(evening(-60), leave)
  add_page(edit state, "front", closes_at, [])
  add_expected(edit state, "front", author, 500, evening(30))
  state
}

// Has the editor ask at 19:00, and returns the story and task that they're given.
pub fn task_for(edit state: State, editor_id: Str) -> (Text, Task) {
  held = desk.next_task(edit state, editor_id, evening(0))
  (held.story_id, held.task)
}

// Has the editor do at once all that they're given at 19:00, and returns those stories and tasks.
pub fn work(edit state: State, editor_id: Str) -> List<(Text, Task)> {
  var done = List<(Text, Task)>()
  loop {
    held = desk.next_task(
      edit state,
      editor_id,
      evening(0),
    ) catch error.Error { code: "nothing_fits", .. } {
      return done
    }

    finish_unmeasured(edit state, held, evening(0))
    done.push((held.story_id, held.task))
  }
}

pub fn outlooks(state: State) -> List<Outlook> {
  Schedule(state, evening(0)).pages.map(it => it.outlook)
}

pub fn reasons(state: State) -> List<Reason> {
  Schedule(state, evening(0)).pages.filter_map(it => it.reason)
}
