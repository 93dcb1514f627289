import ./desk
import ./editor { Editor, Shift }
import ./evenings { ann_and_bo, evening, task_for }
import ./forecast { Schedule }
import ./made_up { add_page }
import ./state { HeldTask, State }
import ./task { Hold }
import ./under_way { finish_measured }

test "an estimate is in proportion to the words, and rounds up to a second" {
  rate = Pace(500, 10m).rate()
  expect rate.time_for(500) == 10m and rate.time_for(1500) == 30m
  expect rate.time_for(1) == 2s
}

test "a measurement counts by its length" {
  var pace = Pace(500, 10m)
  pace.record(1500, 10m)
  expect pace.rate().time_for(1000) == 10m
}

test "only the last ten measurements count" {
  var pace = Pace(500, 10m)
  for _ in 0..9 { pace.record(500, 5m) }
  expect pace.rate().time_for(500) == 330s
  pace.record(500, 5m)
  expect pace.rate().time_for(500) == 5m
}

test "a measurement that's on time is kept if it leaves the pace as it was, but not if it's slower" {
  var editor = Editor()
  hold = Hold {
    editor: "ann",
    given_at: evening(0),
    due_at: evening(11),
    shift_ends_at: evening(60),
  }

  editor.time_task(:first_reading, 500, hold, evening(10) + 1us)
  expect editor.reading_pace == Pace(500, 10m)
  editor.time_task(:first_reading, 500, hold, evening(10))
  expect editor.reading_pace.samples.size == 2
}

test "no task is estimated to take no time, even if the clock ran backward" {
  var pace = Pace(500, 10m)
  for _ in 0..10 { pace.record(100_000, -1h) }
  expect pace.rate().time_for(1) == 1s
}

test "a task that was left open for months doesn't make an estimate too short" {
  pace = Pace(99_998, 11_528_846.572232s)
  expect pace.rate().time_for(99_998) == 11_528_847s
  expect Pace(100_000, 365 * 24h).rate().time_for(100_000) == 365 * 24h
}

// ## Finishing on time

fn held_by(state: State, editor_id: Str) -> HeldTask {
  state.task_of(editor_id) else panic("they have a task")
}

fn time_for_1000_words(state: State, editor_id: Str) -> Duration {
  state.editor(editor_id).estimate(:first_reading, 1000)
}

// Ann and Bo each hold a reading of a 6-word story, which is due at 19:00:08.
fn reading_a_brief() -> State {
  var state = ann_and_bo(evening(-60), leave: evening(180))
  add_page(edit state, "back", evening(120), [("wes", 6)])
  for id in ["ann", "bo"] {
    expect desk.next_task(edit state, id, evening(0)).hold.due_at == evening(0, 8)
  }

  state
}

test "editors who finish just on time don't cost a page that has a second to spare" {
  var state = reading_a_brief()
  add_page(edit state, "front", evening(40, 24), [("wes", 2000)])
  shift = Shift { starts_at: evening(-60), ends_at: evening(3) }
  desk.set_shifts(edit state, "cy", [shift], evening(0))
  expect task_for(edit state, "cy") == ("front0", :headline)
  expect Schedule(state, evening(0)).pages[0].ready_at == evening(40, 23)

  for id in ["ann", "bo"] {
    finish_measured(edit state, held_by(state, id), evening(0, 8))
    expect time_for_1000_words(state, id) == 1200s
    expect state.editor(id).last_finished_at == evening(0, 8)
  }

  expect Schedule(state, evening(0, 8)).pages[0].ready_at == evening(40, 23)
  for id in ["ann", "bo"] {
    held = desk.next_task(edit state, id, evening(0, 23))
    expect held.story_id == "front0" and held.hold.due_at == evening(40, 23)
  }

  finish_measured(edit state, held_by(state, "cy"), evening(3))
  for id in ["ann", "bo"] {
    finish_measured(edit state, held_by(state, id), evening(40, 23))
  }

  expect Schedule(state, evening(40, 23)).pages[0].outlook is :ready
}

test "a finish counts toward the pace if it's quicker, or if it's overdue" {
  for (took, pace) in [(4s, 1194s), (8s + 1ms, 1202s), (9s, 1204s)] {
    var state = reading_a_brief()
    finish_measured(edit state, held_by(state, "ann"), evening(0) + took)
    expect time_for_1000_words(state, "ann") == pace
  }
}

test "an early finish doesn't push out a measurement that kept the pace quick" {
  var state = ann_and_bo(evening(-60), leave: evening(180))
  _ = state.editors.update("ann", editor => {
    editor.record(:first_reading, 5000, 50m)
    for _ in 0..9 { editor.record(:first_reading, 10, 1m) }
  })

  before = state.editor("ann").reading_pace
  expect time_for_1000_words(state, "ann") == 696s
  add_page(edit state, "back", evening(120), [("wes", 10)])
  expect desk.next_task(edit state, "ann", evening(0)).hold.due_at == evening(0, 7)
  finish_measured(edit state, held_by(state, "ann"), evening(0, 6))
  expect time_for_1000_words(state, "ann") == 696s and state.editor("ann").reading_pace == before
}
