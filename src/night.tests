import ./made_up { add_editor, add_page, minute }

// Ann has the first reading of Bo's story, and is due to finish it at minute 10.
fn under_way(closes_at: Moment = minute(90)) -> State {
  var state = State {}
  add_editor(edit state, "ann", 1, [(0, 30), (60, 90)])
  add_editor(edit state, "bo", 1, [(0, 90)])
  add_editor(edit state, "cy", 2, [(20, 90)])
  add_page(edit state, "front", closes_at, [("bo", 1000)])
  ann = state.editor("ann")
  expect state.change_story("front0", it => it.give(:first_reading, "ann", ann, minute(0)))
  state
}

test "a job has a cost only for the editors who may do it" {
  jobs = Night(under_way(), minute(5)).jobs
  expect jobs.map(job => job.task) == [:second_reading, :headline]
  expect jobs[0].costs == [none, none, some(20m)]
  expect jobs[1].costs == [some(2m), some(2m), some(4m)]
}

test "an editor is booked 15 seconds after their shift starts, or their task should be done" {
  starts = Night(under_way(), minute(5)).slots.map(slot => slot.starts_at)
  expect starts == [minute(10) + 15s, minute(60) + 15s, minute(5), minute(20) + 15s]

  // If it's overdue, that's in a minute.
  expect Night(under_way(), minute(15)).slots[0].starts_at == minute(16) + 15s
}

test "an editor who's asking is free at once, but not in their later shifts" {
  night = Night(under_way(), minute(20) + 5s, asker: "cy")
  expect night.slots.map(slot => slot.starts_at - night.now) == [75s, 40m + 10s, 0s, 0s]

  var state = State {}
  add_editor(edit state, "ann", 1, [(0, 30), (60, 90)])
  expect Night(state, minute(0), asker: "ann").slots.map(slot => slot.starts_at)
    == [minute(0), minute(60) + 15s]
}

test "a task whose holder has left is a job again, and they may have either reading" {
  jobs = Night(under_way(), minute(31)).jobs
  expect jobs.map(job => job.other_reading) == [some(1), some(0), none]
  expect jobs.all(job => job.costs[0] is not none)
}

fn obstacle(closes: Duration, now: Int) -> Obstacle? {
  Night(under_way(minute(0) + closes), minute(now)).pages[0].obstacle
}

test "a page has an obstacle if its time has passed, or one of its tasks can't be done by then" {
  expect obstacle(closes: 4m, now: 5) == :past_closing
  expect obstacle(closes: 5m, now: 5) == :nobody_in_time
  expect obstacle(closes: 40m + 14s, now: 5) == :nobody_in_time
  expect obstacle(closes: 40m + 15s, now: 5) is none

  // Cy could do either reading by then, but Ann is in class.
  expect obstacle(closes: 70m + 14s, now: 31) == :nobody_in_time
  expect obstacle(closes: 70m + 15s, now: 31) is none
}

test "nobody is in time if a task is longer than every shift, however late the page closes" {
  var state = State {}
  for id in ["ann", "bo"] { add_editor(edit state, id, 1, [(0, 9), (10, 19)]) }
  add_page(edit state, "front", minute(600), [("wes", 1000)])
  expect Night(state, minute(0)).pages[0].obstacle == :nobody_in_time
}
