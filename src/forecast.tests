import error
import random
import ./delays { late_stories }
import ./desk
import ./editor { Shift }
import ./evenings {
  ann_and_bo, awaiting_front, evening, newcomers, outlooks, reasons, task_for, work,
}
import ./made_up { add_editor, add_expected, add_filed, add_page, minute, move_closing }
import ./state { HeldTask }
import ./under_way { finish_measured, finish_unmeasured, night_under_way, set_slipped, show_plan }

// Finishes the tasks that editors have, each when it's due. One that's overdue takes another minute
// if the shift has that long.
fn finish_held_tasks(edit state: State, now: Moment) {
  for held in state.held_tasks().filter(it => now <= it.hold.shift_ends_at) {
    at = if now <= held.hold.due_at { held.hold.due_at } else { now + 1m }
    finish_unmeasured(edit state, held, min(at, held.hold.shift_ends_at))
  }
}

// Has the editors do just what the schedule says, under the stories' own rules. Each task has to
// start just when its editor has had 15 seconds to ask, or now if that's later. Or it waits
// for 15 seconds after its story comes in, which a late one does in a minute.
fn carry_out(start: State, schedule: Schedule, now: Moment) -> State {
  var state = copy start
  finish_held_tasks(edit state, now)
  for it in schedule.assignments {
    editor = state.editor(it.editor_id)
    shift = editor.shift_covering(it.starts_at, it.ends_at) else panic("it's outside their shifts")
    since = max(shift.starts_at, editor.last_finished_at else shift.starts_at)
    var soonest = max(now, since + 15s)
    if start.locate(it.story_id).story().expected_at is some(at) {
      soonest = max(soonest, (if at < now { now + 1m } else { at }) + 15s)
      story = state.locate(it.story_id).story()
      if not story.is_filed() { state.file_expected(it.story_id, "Text", story.words) }
    }

    expect it.starts_at == soonest
    if state.task_of(it.editor_id) is some(lapsed) {
      desk.release(edit state, lapsed.story_id, lapsed.task)
    }

    expect state.change_story(
      it.story_id,
      story => story.give(it.task, it.editor_id, editor, it.starts_at),
    )
    held = state.task_of(it.editor_id) else panic("it has just been given")
    expect held.hold.due_at == it.ends_at
    finish_unmeasured(edit state, held, it.ends_at)
  }

  state
}

// When the last of the page's tasks was done, or none if one of them isn't.
fn done_at(page: Page) -> Moment? {
  var times = List<Moment>()
  for story in page.stories {
    for task in Task.all {
      :done(finished) = story.progress(task) else return none
      times.push(finished.at)
    }
  }

  times.max()
}

fn expect_true_schedule(state: State, now: Moment) {
  schedule = Schedule(state, now)
  expect schedule.pages.map(it => it.id).sorted() == state.pages.all().keys()
  expect schedule.pages.map(it => it.closes_at).is_sorted()

  ending = carry_out(state, schedule, now)
  for shown in schedule.pages {
    page = state.pages.get(shown.id) else panic("it was listed")
    done = done_at(ending.pages.get(shown.id) else panic("no page is removed"))
    expected: Outlook = if page.stories.is_empty() {
      :empty
    } else if done_at(page) is not none {
      :ready
    } else if page.has_slipped {
      :slipped
    } else if done is some(at) and at <= page.closes_at {
      :on_time
    } else {
      :let_slip
    }

    expect shown.outlook == expected and shown.closes_at == page.closes_at
    expect shown.ready_at == if expected is :on_time { done } else { none }
    expect (shown.reason is not none) == (expected is :let_slip)
    expect (shown.reason == :past_closing) == (expected is :let_slip and now > page.closes_at)
  }
}

// The seconds put the time between the whole minutes that everything else falls on.
type Seconds = Int where 0 <= it < 60

test "whenever the chief looks, carrying the schedule out does just what they were shown" (
  seed: Int,
  seconds: Seconds,
) {
  (state, now) = night_under_way(seed, has_copy_out: each(false, true))
  expect_true_schedule(state, minute(now) + seconds * 1s)
}

// Without this, a change to `night_under_way` could leave the test above with only fresh nights.
test "that holds of nights with held, overdue and lapsed tasks, a last plan and every outlook" {
  var seen = Set<Text>()
  for seed in 0..200 {
    (state, minutes) = night_under_way(seed, has_copy_out: seed >= 100)
    now = minute(minutes) + 30s * (seed % 2)
    expect_true_schedule(state, now)

    if state.last_plan.size() > 0 { seen.add("last plan") }
    if not late_stories(state, now, id => id).is_empty() { seen.add("late") }
    for page in Schedule(state, now).pages { seen.add(page.reason?.name else page.outlook.name) }

    for HeldTask { hold, .. } in state.held_tasks() {
      seen.add(
        if hold.has_lapsed(now) { "lapsed" } else if now > hold.due_at { "overdue" } else { "held" }
      )
    }
  }

  expect seen == Set.of<Text>([
    "held", "overdue", "lapsed", "last plan", "empty", "ready", "slipped", "on_time",
    "past_closing", "nobody_in_time", "copy_too_late", "no_room", "late",
  ])
}

test "an overdue editor isn't counted on past the end of their shift" {
  var state = State {}
  add_editor(edit state, "ann", 1, [(0, 15)])
  add_editor(edit state, "bo", 1, [(0, 15)])
  add_page(edit state, "front", minute(60), [("wes", 1000)])
  for _ in 0..2 {
    finish_unmeasured(edit state, desk.next_task(edit state, "bo", minute(0)), minute(0))
  }

  _ = desk.next_task(edit state, "ann", minute(0))
  expect Schedule(state, minute(13)).pages[0].ready_at == minute(14)
  expect Schedule(state, minute(14) + 30s).pages[0].ready_at == minute(15)
}

// ## Time to ask

test "there are 15 seconds between an editor's tasks, and none after the last" {
  fits = Schedule(newcomers(evening(-60), closes_at: evening(13, 15)), evening(0)).pages[0]
  expect fits.outlook is :on_time and fits.ready_at == evening(13, 15)

  late = Schedule(newcomers(evening(-60), closes_at: evening(13, 14)), evening(0)).pages[0]
  expect late.outlook is :let_slip and late.reason == :no_room
}

test "the 15 seconds at the start of a shift run out, however often the plan is looked at" {
  var state = newcomers(evening(0), closes_at: evening(60))
  for (now, starts_at, ready_at) in [
    (evening(-10), evening(0, 15), evening(13, 30)),
    (evening(0, 10), evening(0, 15), evening(13, 30)),
    (evening(0, 20), evening(0, 20), evening(13, 35)),
  ] {
    schedule = show_plan(edit state, now)
    expect schedule.assignments[..2].all(it => it.starts_at == starts_at)
    expect schedule.pages[0].ready_at == ready_at
  }
}

// Bo has left, and Ann finishes the other reading at 19:00. That leaves the headline.
fn after_last_reading(leaves: Moment) -> State {
  var state = newcomers(evening(-60), closes_at: evening(60))
  for held in ["ann", "bo"].map(id => desk.next_task(edit state, id, evening(-10))) {
    finish_measured(edit state, held, evening(0))
  }

  desk.set_shifts(edit state, "bo", [], evening(0))
  desk.set_shifts(
    edit state,
    "ann",
    [Shift { starts_at: evening(-60), ends_at: leaves }],
    evening(0),
  )
  state
}

test "an editor is booked 15 seconds after they finish, up to the very end of their shift" {
  [booked] = Schedule(after_last_reading(evening(3, 15)), evening(0, 5)).assignments
    else panic("one task is left")
  expect (booked.task, booked.starts_at, booked.ends_at)
    == (:headline, evening(0, 15), evening(3, 15))
}

test "an editor who asks sooner gets their task at once, which can save its page" {
  var state = after_last_reading(leaves: evening(3, 10))
  now = evening(0, 5)
  expect Schedule(state, now).pages[0].reason == :nobody_in_time

  held = desk.next_task(edit state, "ann", now)
  expect held.task is :headline and held.hold.due_at == evening(3, 5)
  expect Schedule(state, now).pages[0].outlook is :on_time
}

// ## Expected stories

test "an expected story is booked from 15 seconds after it should arrive" {
  schedule = Schedule(awaiting_front(closes_at: evening(43, 30)), evening(0))
  expect schedule.pages[0].outlook is :on_time and schedule.pages[0].ready_at == evening(43, 30)
  expect schedule.assignments.map(it => it.starts_at)
    == [evening(30, 15), evening(30, 15), evening(40, 30)]
}

test "the copy is too late only if each task could be done with the stories in now" {
  for (closes_at, reason) in [
    (evening(43, 29), Reason.no_room),
    (evening(40, 15), Reason.no_room),
    (evening(40, 14), Reason.copy_too_late),
    (evening(10), Reason.copy_too_late),
    (evening(9, 59), Reason.nobody_in_time),
    (evening(0, -1), Reason.past_closing),
  ] {
    page = Schedule(awaiting_front(closes_at), evening(0)).pages[0]
    expect page.outlook is :let_slip and page.reason == reason
  }

  expect Schedule(awaiting_front(evening(120), author: "ann"), evening(0)).pages[0].reason
    == :nobody_in_time

  // The longer story is looked at first, and only its copy is too late.
  var state = awaiting_front(closes_at: evening(20))
  add_expected(edit state, "front", "ann", 100, evening(5))
  expect Schedule(state, evening(0)).pages[0].reason == :nobody_in_time
}

test "a late story is taken to come in a minute, until its writer gives a new time or files it" {
  var state = awaiting_front(closes_at: evening(60))
  expect task_for(edit state, "ann") fails error.Error { code: "waiting_for_copy", .. }
  expect Schedule(state, evening(30)).assignments[0].starts_at == evening(30, 15)

  late = show_plan(edit state, evening(31))
  expect late.assignments[..2].all(it => it.starts_at == evening(32, 15))
  expect late.pages[0].ready_at == evening(45, 30)

  state.change_story("front0", story => story.revise(none, evening(55)))
  expect Schedule(state, evening(31)).pages[0].reason == :copy_too_late
  expect desk.next_task(edit state, "ann", evening(31)) fails error.Error {
    code: "nothing_fits",
    ..,
  }

  state.file_expected("front0", "Text", 250)
  expect Schedule(state, evening(35)).pages[0].ready_at == evening(43, 15)
  expect desk.next_task(edit state, "ann", evening(35)).story_id == "front0"
}

test "one filed page slips so that two whose copy is still out can close" {
  var state = ann_and_bo(evening(0), leave: evening(60))
  add_page(edit state, "arts", evening(60), [("wes", 2000)])
  for id in ["front", "sport"] {
    add_page(edit state, id, evening(60), [])
    add_expected(edit state, id, "wes", 1000, evening(10))
  }

  pages = Schedule(state, evening(-60)).pages
  expect pages.map(it => it.outlook) == [:let_slip, :on_time, :on_time]
  expect pages[0].reason == :no_room
}

test "the time before the copy comes goes to a page that closes later" {
  var state = awaiting_front(closes_at: evening(43, 30), leave: evening(43, 30))
  add_page(edit state, "arts", evening(120), [("wes", 1000)])
  readings = Schedule(state, evening(0)).assignments.filter(it => it.task.is_reading())
  expect readings.map(it => it.story_id) == ["arts0", "arts0", "front0", "front0"]
  expect outlooks(state) == [:on_time, :on_time]

  for id in ["ann", "bo"] { expect task_for(edit state, id).0 == "arts0" }
  expect outlooks(state) == [:on_time, :on_time]
}

test "an editor who's waiting for copy gets no work that would cost its page" {
  var state = awaiting_front(closes_at: evening(43, 30))
  add_page(edit state, "arts", evening(120), [("wes", 2000)])
  slipped = each(false, true)
  set_slipped(edit state, "arts", slipped, evening(0))

  (first, second) = each(("ann", "bo"), ("bo", "ann"))
  expect task_for(edit state, first) == ("arts0", :headline)
  expect task_for(edit state, second) fails error.Error { code: "waiting_for_copy", .. }
  expect outlooks(state) == [:on_time, if slipped { :slipped } else { :on_time }]
}

// Ann's reading would take 40 minutes, and then she needs 15 seconds to ask for each of Front's.
test "work that's given meanwhile may push a booking back, until its page would be late" {
  for closes_at in [evening(53, 29), evening(53, 30)] {
    var state = awaiting_front(closes_at)
    add_page(edit state, "arts", evening(-60), [("wes", 2000)])
    expect task_for(edit state, "ann").1.is_reading() == (closes_at == evening(53, 30))
    expect outlooks(state) == [:let_slip, :on_time]
  }
}

// ## Late stories

// Sport's only story is expected, and the chief has been shown it as on time. Then Wes files 1,000
// words to Front.
fn sport_and_front(expected_at: Moment, front_closes: Moment = evening(27)) -> State {
  var state = ann_and_bo(evening(-60), leave: evening(180))
  add_page(edit state, "sport", evening(26), [])
  add_expected(edit state, "sport", "wes", 500, expected_at)
  expect shown_as_on_time(edit state, evening(0)) == ["sport"]
  add_page(edit state, "front", front_closes, [("wes", 1000)])
  state
}

// Any other page has to be one that there's no room for.
fn shown_as_on_time(edit state: State, now: Moment) -> List<Text> {
  schedule = show_plan(edit state, now)
  expect schedule.pages.all(it => it.outlook is :on_time or it.reason == :no_room)
  schedule.pages.filter(it => it.outlook is :on_time).map(it => it.id)
}

test "a page with a late story gives way to one that's filed, even if it was shown as on time" {
  var state = sport_and_front(expected_at: evening(-10))
  expect shown_as_on_time(edit state, evening(0)) == ["front"]
  expect Schedule(state, evening(0)).pages[1].ready_at == evening(23, 15)
  for id in ["ann", "bo"] { expect task_for(edit state, id).0 == "front0" }

  var roomy = sport_and_front(expected_at: evening(-10), front_closes: evening(60))
  expect shown_as_on_time(edit roomy, evening(0)) == ["sport", "front"]
}

test "it only gives way once its story is late, and filing that doesn't win its place back" {
  var state = sport_and_front(expected_at: evening(1))
  for now in [evening(0), evening(1)] { expect shown_as_on_time(edit state, now) == ["sport"] }
  expect shown_as_on_time(edit state, evening(1, 1)) == ["front"]
  state.file_expected("sport0", "Text", 500)
  expect shown_as_on_time(edit state, evening(1, 1)) == ["front"]
}

test "pages with late stories still win if that keeps more pages" {
  var state = ann_and_bo(evening(-60), leave: evening(180))
  add_page(edit state, "front", evening(27), [("wes", 1000)])
  for id in ["arts", "sport"] {
    add_page(edit state, id, evening(26), [])
    add_expected(edit state, id, "wes", 500, evening(-10))
  }

  expect shown_as_on_time(edit state, evening(0)) == ["arts", "sport"]
}

// ## Co-authors

test "a new co-author's booking goes to someone else, or else their page is let slip" {
  var state = awaiting_front(closes_at: evening(120))
  if each(false, true) { state.file_expected("front0", "Text", 500) }
  _ = show_plan(edit state, evening(0))
  state.change_story("front0", story => story.set_coauthors(["ann"]))
  expect Schedule(state, evening(0)).pages[0].reason == :nobody_in_time

  add_editor(edit state, "cy", 3, [(18 * 60, 22 * 60)])
  readings = Schedule(state, evening(0)).assignments.filter(it => it.task.is_reading())
  expect readings.map(it => it.editor_id).sorted() == ["bo", "cy"]
  expect outlooks(state) == [:on_time]
}

test "whenever bylines change, the schedule can still be carried out, and no co-author reads" (
  seed: Int,
) {
  (under_way, minutes) = night_under_way(seed, has_copy_out: each(false, true))
  var state = copy under_way, rng = random.new(seed)
  now = minute(minutes)
  shown = show_plan(edit state, now)

  // Each new co-author was booked to read that story.
  var barred = Map<Text, Text>()
  for it in shown.assignments.filter(it => it.task.is_reading() and rng.chance(0.3)) {
    state.change_story(it.story_id, story => {
      story.set_coauthors([it.editor_id]) catch error.Error { code: "is_reader", .. } { return }
      barred[it.story_id] = it.editor_id
    })
  }

  expect_true_schedule(state, now)
  for it in Schedule(state, now).assignments {
    expect it.task is :headline or barred.get(it.story_id) != it.editor_id
  }
}

// ## Work that's held for other pages

// Ann and Bo each hold a reading of Arts, which is due at 19:40. Front has one story of 300 words.
fn busy_with_arts(closes_at: Moment, expected_at: Moment? = none) -> State {
  var state = ann_and_bo(evening(-60), leave: evening(180))
  add_page(edit state, "arts", evening(120), [("wes", 2000)])
  for id in ["ann", "bo"] {
    expect desk.next_task(edit state, id, evening(0)).hold.due_at == evening(40)
  }

  add_page(edit state, "front", closes_at, [])
  match expected_at {
    some(at) => add_expected(edit state, "front", "wes", 300, at)
    none => add_filed(edit state, "front", "wes", 300)
  }

  state
}

test "a page isn't called hopeless because its editors hold work for another" {
  slipped = each(false, true)
  for (closes_at, reason) in [
    (evening(30), Reason.no_room),
    (evening(6), Reason.no_room),
    (evening(5, 59), Reason.nobody_in_time),
  ] {
    var state = busy_with_arts(closes_at)
    set_slipped(edit state, "arts", slipped, evening(0))
    expect reasons(state) == [reason]
  }
}

test "that goes for a page whose copy is out, too" {
  for (minutes, reason) in [(20, Reason.no_room), (25, Reason.copy_too_late)] {
    expect reasons(busy_with_arts(evening(30), expected_at: evening(minutes))) == [reason]
  }
}

test "the page is only on time once that work is released" {
  var state = busy_with_arts(closes_at: evening(30))
  expect outlooks(state) == [:let_slip, :on_time]
  for held in state.held_tasks() { desk.release(edit state, held.story_id, held.task) }
  expect outlooks(state) == [:on_time, :on_time]
}

test "a page is hopeless if its own tasks keep its editors too long" {
  var state = newcomers(evening(-60), closes_at: evening(13, 15))
  for id in ["ann", "bo"] { expect task_for(edit state, id).1.is_reading() }
  expect outlooks(state) == [:on_time]
  move_closing(edit state, "front", evening(13, 14))
  expect reasons(state) == [:nobody_in_time]
}

// Returns the page's reason, if it's one that tells the chief that dropping other work won't help.
fn hopeless_reason(schedule: Schedule, page_id: Str) -> Reason? {
  reason = schedule.pages.first_where(it => it.id == page_id)?.reason
  if reason == :no_room { none } else { reason }
}

test "a page is called hopeless just if it would be with every other page's tasks released" {
  set_time_limit(120s)
  for seed in 0..100 {
    (state, minutes) = night_under_way(seed, has_copy_out: seed % 2 == 1)
    now = minute(minutes)
    shown = Schedule(state, now)
    for page in shown.pages.filter(it => it.outlook is :let_slip) {
      var released = copy state
      for held in state.held_tasks().filter(it => state.locate(it.story_id).page_id != page.id) {
        desk.release(edit released, held.story_id, held.task)
      }

      expect hopeless_reason(shown, page.id) == hopeless_reason(Schedule(released, now), page.id)
    }
  }
}
