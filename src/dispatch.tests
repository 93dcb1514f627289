// Spare work, which is what editors get when the kept pages can't use them. desk.tests has the
// tasks that they get otherwise.
import error
import random
import ./desk
import ./evenings { ann_and_bo, evening, outlooks, reasons, task_for, work }
import ./made_up { add_editor, add_expected, add_page, minute, move_closing, with_editors }
import ./state { State }
import ./task { Task }
import ./under_way {
  ask, finish_measured, finish_unmeasured, night_under_way, set_slipped, show_plan,
}

test "spare time goes to a late page, and then to one that has slipped" {
  var state = with_editors(["ann", "bo", "cy", "di"])
  add_page(edit state, "slipped", minute(1), [("wes", 1000)])
  _ = state.pages.update("slipped", page => page.revise("slipped", minute(1), has_slipped: true))
  add_page(edit state, "late", minute(2), [("wes", 1000)])
  for id in ["ann", "bo", "cy"] { expect ask(edit state, id, now: 5) == "late0" }
  expect ask(edit state, "di", now: 5) == "slipped0"
}

test "an editor with time to spare doesn't take a task that they'd make late" {
  var state = with_editors(["ann", "bo"])
  add_editor(edit state, "di", 3, [(0, 600)])
  add_page(edit state, "front", minute(29), [("wes", 1000)])
  finish_unmeasured(edit state, desk.next_task(edit state, "di", minute(0)), minute(6))
  expect ask(edit state, "di", now: 6) == ""
  expect ask(edit state, "ann", now: 6) == "front0"
}

test "spare work may end just as the shift does, but no later" {
  for leaves in [6, 7] {
    var state = State {}
    add_editor(edit state, "ann", 1, [(0, leaves)])
    add_page(edit state, "late", minute(1), [("wes", 1000)])
    expect (ask(edit state, "ann", now: 5) == "late0") == (leaves == 7)
  }
}

// ## Pages that the chief may yet save

// Ann and Bo take 10 minutes for 1,000 words, and Di takes 20.
fn with_slow_di() -> State {
  var state = ann_and_bo(evening(-60), leave: evening(180))
  for id in ["ann", "bo"] {
    _ = state.editors.update(id, editor => {
      for _ in 0..10 { editor.record(:first_reading, 1000, 10m) }
    })
  }

  desk.set_shifts(edit state, "di", state.editor("ann").shifts, evening(-60))
  state
}

test "spare work doesn't ruin a page that there's no room for, before the chief has decided" {
  var state = with_slow_di()
  add_page(edit state, "arts", evening(16), [("wes", 1000)])
  add_page(edit state, "front", evening(17), [("wes", 1000)])
  expect outlooks(state) == [:on_time, :let_slip] and reasons(state) == [:no_room]
  expect work(edit state, "di") == [("arts0", :headline), ("front0", :headline)]
  expect outlooks(state) == [:on_time, :let_slip] and reasons(state) == [:no_room]

  set_slipped(edit state, "arts", true, evening(0))
  expect outlooks(state) == [:slipped, :on_time]
  held = desk.next_task(edit state, "di", evening(0))
  expect held.story_id == "arts0" and held.task.is_reading() and held.hold.due_at == evening(20)
}

test "nor does it ruin one whose copy is too late, but it may end just as the page closes" {
  for closes_at in [evening(17), evening(19, 59), evening(20)] {
    var state = with_slow_di()
    add_page(edit state, "front", closes_at, [("wes", 1000)])
    add_expected(edit state, "front", "wes", 100, evening(30))
    expect reasons(state) == [:copy_too_late]

    readings: List<(Text, Task)> = if closes_at == evening(20) {
      [("front0", :first_reading)]
    } else {
      []
    }

    expect work(edit state, "di") == readings + [("front0", :headline)]
    (story_id, task) = task_for(edit state, "ann")
    expect story_id == "front0" and task.is_reading()
    expect reasons(state) == [:copy_too_late]
  }
}

test "a page that nobody can do in time still gets spare work" {
  var state = with_slow_di()
  add_page(edit state, "front", evening(17), [("wes", 2000)])
  expect reasons(state) == [:nobody_in_time]
  expect task_for(edit state, "di").1.is_reading()
}

test "spare work that's in time can make its page hopeless, until the chief releases it" {
  var state = with_slow_di()
  add_page(edit state, "arts", evening(16), [("wes", 1000)])
  add_page(edit state, "front", evening(17), [("wes", 600), ("ann", 300)])
  expect outlooks(state) == [:on_time, :let_slip] and reasons(state) == [:no_room]

  headline = desk.next_task(edit state, "di", evening(0))
  expect (headline.story_id, headline.task) == ("arts0", :headline)
  finish_measured(edit state, headline, evening(0))
  expect outlooks(state) == [:on_time, :let_slip]

  // Only Bo and Di may read Ann's story, and now Di has no time for it.
  reading = desk.next_task(edit state, "di", evening(0))
  expect reading.story_id == "front0" and reading.task.is_reading()
  expect reading.hold.due_at == evening(12)
  expect outlooks(state) == [:on_time, :let_slip] and reasons(state) == [:nobody_in_time]

  desk.release(edit state, reading.story_id, reading.task)
  expect outlooks(state) == [:on_time, :let_slip] and reasons(state) == [:no_room]
}

test "a task is only due after its page closes if the page was shown as slipped or past saving" {
  set_time_limit(120s)
  var in_time = Set<Text>(), too_late = Set<Text>()
  for seed in 0..100 {
    (under_way, minutes) = night_under_way(seed, has_copy_out: seed % 2 == 1)
    var state = copy under_way, rng = random.new(seed)
    now = minute(minutes) + 5s

    // Each page closes so soon that a slow editor could make it late.
    for id in state.pages.all().keys() {
      move_closing(edit state, id, minute(minutes + rng.below(20)))
    }

    for id in state.editors.all().keys() {
      if state.task_of(id) is some(held) { finish_unmeasured(edit state, held, minute(minutes)) }
      shown = show_plan(edit state, now).pages
      held = desk.next_task(edit state, id, now) catch error.Error { status: 409, .. } { continue }
      page_id = state.locate(held.story_id).page_id
      page = shown.first_where(it => it.id == page_id) else panic("the plan has every open page")
      edit seen = if held.hold.due_at <= page.closes_at { in_time } else { too_late }
      seen.add(page.reason?.name else page.outlook.name)
    }
  }

  expect too_late == Set.of<Text>(["slipped", "past_closing", "nobody_in_time"])
  expect in_time.has_all(Set.of<Text>(["on_time", "no_room", "copy_too_late"]))
}
