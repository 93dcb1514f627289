// Here each member's id is also their name. main.tests has real ones.
import ./desk
import ./editor { Shift }
import ./evenings { awaiting_front, evening, newcomers, task_for, work }
import ./forecast { Schedule }
import ./made_up { add_expected, add_page }
import ./under_way { set_slipped }

test "stories are late once their time has passed, and are listed by that time and then by id" {
  var state = awaiting_front(closes_at: evening(60))
  add_page(edit state, "arts", evening(120), [("wes", 100)])
  for minutes in [30, 20, 40] {
    add_expected(edit state, "arts", "wes", 100, evening(minutes))
  }

  set_slipped(edit state, "arts", true, evening(0))

  expect late_stories(state, evening(30), id => id).map(it => it.id) == ["arts2"]
  expect late_stories(state, evening(30) + 1ms, id => id).map(it => it.id)
    == ["arts2", "arts1", "front0"]
  expect Schedule(state, evening(0)).pages.map(it => it.awaiting) == [1, 3]
}

test "a task is overdue once its time has passed, even after its holder's shift" {
  var state = newcomers(evening(-60), closes_at: evening(60))
  shifts = state.editor("ann").shifts
  desk.set_shifts(edit state, "cy", shifts, evening(0))
  leaves = each(evening(10), evening(180))
  desk.set_shifts(edit state, "ann", [Shift { ..shifts[0], ends_at: leaves }], evening(0))
  (story, task) = task_for(edit state, "ann")
  expect task.is_reading()
  for id in ["bo", "cy"] { _ = work(edit state, id) }

  expect overdue_tasks(state, evening(10), id => id).is_empty()
  anns = OverdueTask {
    story,
    title: "Title",
    page: "front",
    task,
    editor: "ann",
    due_at: evening(10),
  }

  for now in [evening(10) + 1us, evening(10, 1), evening(11)] {
    expect overdue_tasks(state, now, id => id) == [anns]
    expect Schedule(state, now).pages[0].outlook is :on_time
  }
}
