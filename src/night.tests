import ./made_up { add_editor, add_page, minute }

// Ann has the first reading of Bo's story, and is due to finish it at minute 10.
fn under_way(closes: Int) -> State {
  var state = State {}
  add_editor(edit state, "ann", 1, [(0, 30), (60, 90)])
  add_editor(edit state, "bo", 1, [(0, 90)])
  add_editor(edit state, "cy", 2, [(20, 90)])
  add_page(edit state, "front", closes, [("bo", 1000)])
  ann = state.editor("ann")
  expect state.change_story("front0", it => it.give(:first_reading, "ann", ann, minute(0)))
  state
}

test "a job has a cost only for the editors who may do it" {
  jobs = Night(under_way(90), minute(5)).jobs
  expect jobs.map(job => job.task) == [:second_reading, :headline]
  expect jobs[0].costs == [none, none, some(20m)]
  expect jobs[1].costs == [some(2m), some(2m), some(4m)]
}

test "an editor is free once their task is due, or in a minute if it's overdue" {
  starts = Night(under_way(90), minute(5)).slots.map(slot => slot.starts_at)
  expect starts == [minute(10), minute(60), minute(5), minute(20)]
  expect Night(under_way(90), minute(15)).slots[0].starts_at == minute(16)
}

test "a task whose holder has left is a job again, and they may have either reading" {
  jobs = Night(under_way(90), minute(31)).jobs
  expect jobs.map(job => job.other_reading) == [some(1), some(0), none]
  expect jobs.all(job => job.costs[0] is not none)
}

fn obstacle(closes: Int, now: Int) -> Obstacle? {
  night = Night(under_way(closes), minute(now))
  night.obstacle(night.pages[0])
}

test "a page has an obstacle if its time has passed, or one of its tasks can't be done by then" {
  expect obstacle(closes: 4, now: 5) == :past_closing
  expect obstacle(closes: 5, now: 5) == :nobody_in_time
  expect obstacle(closes: 39, now: 5) == :nobody_in_time
  expect obstacle(closes: 40, now: 5) is none

  // Cy could do either reading by then, but Ann is in class.
  expect obstacle(closes: 69, now: 31) == :nobody_in_time
  expect obstacle(closes: 70, now: 31) is none
}

test "nobody is in time if a task is longer than every shift, however late the page closes" {
  var state = State {}
  for id in ["ann", "bo"] { add_editor(edit state, id, 1, [(0, 9), (10, 19)]) }
  add_page(edit state, "front", 600, [("wes", 1000)])
  night = Night(state, minute(0))
  expect night.obstacle(night.pages[0]) == :nobody_in_time
}
