import random { Rng }
import server/saved_state
import ./access { Role }
import ./editor { Editor }
import ./forecast { Schedule }
import ./made_up {
  add_editor, add_expected, add_page, MadeUpNight, minute, move_closing, random_night, with_editors,
}
import ./story { WordCount }
import ./under_way {
  ask, finish_measured, finish_unmeasured, night_under_way, set_slipped, show_plan,
}

test "editors work on the page that closes first" {
  var state = with_editors(["ann", "bo", "cy", "di"])
  add_page(edit state, "back", minute(200), [("wes", 1000)])
  add_page(edit state, "front", minute(100), [("wes", 1000)])
  for id in ["di", "bo", "ann"] { expect ask(edit state, id) == "front0" }
  expect ask(edit state, "cy") == "back0"
}

test "a page that can't be saved doesn't take time from one that can" {
  var state = with_editors(["ann", "bo"])
  add_page(edit state, "big", minute(23), [("wes", 2000)])
  for id in ["a", "b"] { add_page(edit state, id, minute(24), [("wes", 1000)]) }
  expect ask(edit state, "ann") == "a0"
}

test "a slow editor takes work from fast ones who haven't asked, if it'll still be on time" {
  for closes in [29, 30] {
    var state = with_editors(["ann", "bo", "cy"])
    add_editor(edit state, "di", 3, [(0, 600)])
    add_page(edit state, "front", minute(closes), [("wes", 1000)])
    expect next_task(edit state, "di", minute(0)).task.is_reading() == (closes == 30)
  }
}

test "a co-author is given no reading, not even as spare work" {
  var state = with_editors(["ann", "bo", "cy"])
  add_page(edit state, "front", minute(each(1, 100)), [("wes", 1000)])
  state.change_story("front0", story => story.set_coauthors(["ann"]))
  held = next_task(edit state, "ann", minute(5))
  expect held.task is :headline
  finish_unmeasured(edit state, held, minute(7))
  expect ask(edit state, "ann", now: 7) == ""
  for id in ["bo", "cy"] { expect ask(edit state, id, now: 7) == "front0" }
}

test "no task of an expected story is handed out, even when it's late or its page has slipped" {
  var state = with_editors(["ann", "bo"])
  add_page(edit state, "front", minute(100), [])
  add_expected(edit state, "front", "wes", 1000, minute(10))
  set_slipped(edit state, "front", each(false, true), minute(0))
  for now in [0, 10, 20, 200] { expect ask(edit state, "ann", now) == "" }
}

test "an editor is only told to wait for copy that they're booked for in this shift" {
  for (expected_at, code) in [(10, "waiting_for_copy"), (40, "nothing_fits")] {
    var state = with_editors(["bo"])
    add_editor(edit state, "ann", 1, [(0, 30), (35, 90)])
    add_page(edit state, "front", minute(100), [])
    add_expected(edit state, "front", "wes", 1000, minute(expected_at))
    _ = next_task(edit state, "ann", minute(0)) catch e {
      expect e.code == code
      continue
    }

    panic("there's nothing to hand out")
  }
}

test "an editor who's waiting for copy takes filed work from someone else, earliest page first" {
  var state = State {}
  for id in ["ann", "bo"] { add_editor(edit state, id, 5, [(0, 600)]) }
  for id in ["cy", "di"] { add_editor(edit state, id, 1, [(0, 30)]) }
  add_page(edit state, "front", minute(90), [])
  add_expected(edit state, "front", "wes", 500, minute(40))
  for (id, closes) in [("arts", 100), ("back", 200)] {
    add_page(edit state, id, minute(closes), [("wes", 200)])
  }

  bos = show_plan(edit state, minute(0)).assignments.filter(it => it.editor_id == "bo")
  expect bos.map(it => it.story_id) == ["front0"]
  expect ask(edit state, "bo") == "arts0"
}

test "the saved plan forgets the tasks that no longer need an editor" {
  var state = with_editors(["ann", "bo"])
  add_page(edit state, "front", minute(100), [("wes", 1000)])
  _ = ask(edit state, "ann")
  expect state.last_plan.size() == 3
  _ = ask(edit state, "bo")
  expect state.last_plan.size() == 2
}

test "an editor who's back from class loses their old task as they get a new one" {
  var state = with_editors(["bo"])
  add_editor(edit state, "ann", 1, [(0, 15), (60, 90)])
  add_page(edit state, "back", minute(200), [("wes", 1000)])
  expect ask(edit state, "ann") == "back0"
  add_page(edit state, "front", minute(100), [("wes", 1000)])
  expect ask(edit state, "ann", now: 60) == "front0"
  expect state.held_tasks().size == 1
}

test "the desk remembers when an editor last finished, in their shift or after it" {
  var state = State {}
  add_editor(edit state, "ann", 1, [(0, 15)])
  add_page(edit state, "late", minute(1), [("ann", 1000)])
  (held, now) = (next_task(edit state, "ann", minute(0)), minute(each(2, 16)))
  finish_measured(edit state, held, now)

  // Nothing else that they do makes it forget.
  state.withdraw(held.story_id)
  set_shifts(edit state, "ann", [], now)
  _ = state.editors.update("ann", editor => editor.forget_pace())
  expect state.editor("ann").last_finished_at == now
}

// ## Playing a night out

// Plays a night to its end, and returns the pages that were done in time. Tasks take just as long
// as was estimated, or a minute more if they start out overdue. Editors need `delay` to ask after a
// task or the start of a shift. `ask_round` is called whenever a task ends or one of them is ready,
// and at any other moments that its last call returned.
fn play_with(
  take state: State,
  from: Int,
  delay: Duration,
  ask_round: fn(edit State, Moment) -> List<Moment>,
) -> Set<Text> {
  var on_time = Set<Text>(), now = minute(from)
  loop {
    for held in state.held_tasks().filter(it => finish_time(it, from) == now) {
      if held.hold.due_at < now {
        finish_unmeasured(edit state, held, now)
      } else {
        finish_measured(edit state, held, now)
      }
    }

    for (id, page) in state.open_pages() {
      if page.is_done() and now <= page.closes_at { on_time.add(id) }
    }

    wanted = ask_round(edit state, now)
    events = wanted
      + state.held_tasks().map(it => finish_time(it, from))
      + state.editors.all().values().flat_map(it => asking_times(it, delay))
    now = events.filter(it => it > now).min() else break
  }

  on_time
}

// Here editors ask for work whenever they're free.
fn play(take start: State, from: Int = 0) -> Set<Text> {
  play_with(start, from, 0s, (state, now) => {
    ask_until_settled(edit state, now)
    []
  })
}

fn finish_time(held: HeldTask, from: Int) -> Moment {
  if held.hold.due_at >= minute(from) { return held.hold.due_at }
  min(minute(from + 1), held.hold.shift_ends_at)
}

// When the editor first asks in each shift, since they last finished a task.
fn asking_times(editor: Editor, delay: Duration) -> List<Moment> {
  editor.shifts.map(it => max(it.starts_at, editor.last_finished_at else it.starts_at) + delay)
}

fn ask_until_settled(edit state: State, now: Moment) {
  loop {
    held = state.held_tasks()
    for id in state.editors.all().keys() { try_next_task(edit state, id, now) }
    if state.held_tasks() == held { return }
  }
}

fn try_next_task(edit state: State, editor_id: Str, now: Moment) {
  _ = next_task(edit state, editor_id, now) catch error.Error { status: 409, .. } {}
}

// Editors ask once, `delay` after a task or the start of a shift. From then on they watch the plan,
// and ask as soon as it has work for them in this shift.
fn ask_by_the_plan(edit state: State, now: Moment, delay: Duration) {
  for (id, editor) in state.editors.all().to_list() {
    if asking_times(editor, delay).has(now) { try_next_task(edit state, id, now) }
  }

  loop {
    booked = show_plan(edit state, now).assignments.first_where(booking => {
      editor = state.editor(booking.editor_id)
      state.task_of(booking.editor_id)?.hold.has_lapsed(now) != false
        and editor.shifts.find_where(it => it.starts_at <= now and booking.ends_at <= it.ends_at)
          is some(shift)
        and asking_times(editor, delay)[shift] <= now
    })

    // This fails if they're turned away.
    _ = next_task(edit state, booked?.editor_id else return, now)
  }
}

fn kept_pages(plan: Plan) -> Set<Text> {
  Set.of(plan.timetable.pages.map(page => plan.night.pages[page].id))
}

// Looks at the plan, which may only give up one of the `kept` pages if it now keeps more.
fn check_plan(edit state: State, now: Moment, edit kept: Set<Text>) -> Schedule {
  schedule = show_plan(edit state, now)
  in_time = schedule.pages.filter(it => {
    it.outlook is :on_time or (it.outlook is :ready and (kept.has(it.id) or now <= it.closes_at))
  })

  latest = Set.of(in_time.map(it => it.id))

  // An overdue task is an estimate that didn't hold, and each look gives it another minute.
  is_overdue = state.held_tasks().any(it => it.hold.due_at < now <= it.hold.shift_ends_at)
  expect is_overdue or latest == kept or latest.size > kept.size
  kept = latest
  schedule
}

// Has each page that's on time close just when it was shown to be ready.
fn leave_no_time_to_spare(edit state: State, shown: Schedule) {
  for page in shown.pages {
    if page.ready_at is some(at) { move_closing(edit state, page.id, at) }
  }
}

fn busy_night(seed: Int) -> State {
  random_night(seed, editors: 6, pages: 12, max_stories: 3, length: 160).state()
}

test "if the estimates hold, the pages of the first plan close on time, or else more do" {
  set_time_limit(120s)
  for seed in 0..30 {
    var state = busy_night(seed)
    promised = kept_pages(show_plan(edit state, minute(0)).plan)
    on_time = play(state)
    expect on_time == promised or on_time.size > promised.size
  }
}

test "that's also true of the pages that are shown as on time partway through a night" {
  set_time_limit(120s)
  for seed in 0..100 {
    (start, now) = night_under_way(seed)
    var state = copy start
    shown = show_plan(edit state, minute(now)).pages
    promised = shown.filter(it => it.outlook is :on_time).map(it => it.id)
    done = play(state, from: now)
    on_time = shown.filter(it => it.outlook is :on_time | :let_slip and done.has(it.id))
    expect on_time.map(it => it.id) == promised or on_time.size > promised.size
  }
}

test "it's still true if editors take 5 or 15 seconds to ask" {
  set_time_limit(120s)
  delay = each(5s, 15s)
  var overloaded = 0
  for seed in 0..20 {
    var start = busy_night(seed)
    shown = show_plan(edit start, minute(0))
    if shown.pages.any(it => it.reason == :no_room) { overloaded += 1 }
    on_time = play_with(start, from: 0, delay, (state, now) => {
      ask_by_the_plan(edit state, now, delay)
      []
    })

    expect on_time == kept_pages(shown.plan) or on_time.size > kept_pages(shown.plan).size
  }

  expect overloaded >= 10
}

type Delay = Int where 0 <= it <= 15

test "while editors ask in time, no look at the plan gives up a page except to keep more" (
  seed: Int,
  seconds: Delay,
) {
  set_time_limit(120s)
  (under_way, from) = night_under_way(seed)
  var start = copy under_way, kept = Set<Text>()
  shown = show_plan(edit start, minute(from))
  leave_no_time_to_spare(edit start, shown)
  _ = play_with(start, from, seconds * 1s, (state, now) => {
    _ = check_plan(edit state, now, edit kept)
    ask_by_the_plan(edit state, now, seconds * 1s)
    []
  })
}

test "once the chief lets the proposed pages slip, all the others are on time" {
  set_time_limit(120s)
  for seed in 0..30 {
    var state = busy_night(seed)
    kept = kept_pages(Plan(state, minute(0)))
    for id in state.pages.all().keys().filter(id => not kept.has(id)) {
      set_slipped(edit state, id, true, minute(0))
    }

    expect play(state).has_all(kept)
  }
}

test "letting one of the proposed pages slip doesn't change which of the others are kept" {
  set_time_limit(120s)
  for seed in 0..30 {
    var state = busy_night(seed)
    kept = kept_pages(Plan(state, minute(0)))
    shown = Schedule(state, minute(0)).pages.first_where(it => it.reason == :no_room) else continue
    set_slipped(edit state, shown.id, true, minute(0))
    still_kept = kept_pages(Plan(state, minute(0)))
    expect still_kept == kept or still_kept.size > kept.size
  }
}

// Changes that leave all the planned work possible.
type Harmless =
  | stay_longer
  | skip_class
  | come_earlier
  | leave_when_done
  | new_editor
  | close_later
  | withdraw_story
  | finish_early
  | share_byline

// Makes the change once for each editor, at minute 0.
fn make_change(edit state: State, change: Harmless, shown: Schedule, edit rng: Rng) {
  now = minute(0)
  for id in state.editors.all().keys() {
    var shifts = state.editor(id).shifts
    (last, extra) = (shifts.size - 1, rng.between(1, 3) * 1m)
    (page_id, page) = copy (rng.choice(state.open_pages()) else panic("the night has pages"))
    match change {
      :stay_longer => shifts[last].ends_at += extra
      :skip_class => shifts = [Shift { ..shifts[0], ends_at: shifts[last].ends_at }]
      :come_earlier => shifts[0].starts_at -= extra
      :leave_when_done => {
        done = shown.assignments.filter(it => it.editor_id == id).map(it => it.ends_at).max()
        if done is some(at) and at > shifts[last].starts_at { shifts[last].ends_at = at }
      }
      :new_editor => add_editor(edit state, "friend of {id}", 3, [(0, rng.between(1, 10))])
      :close_later => _ = revise_page(edit state, page_id, none, page.closes_at + extra, none, now)
      :withdraw_story => if page.stories.size > 1 { state.withdraw(page.stories[0].id) }
      :finish_early => if state.task_of(id) is some(held) {
        finish_unmeasured(edit state, held, now)
      }
      :share_byline => for story in page.stories {
        has_task = Task.all.any(task => story.progress(task).is_by(id))
        is_booked = shown.assignments.any(it => it.story_id == story.id and it.editor_id == id)
        if id != story.author and not has_task and not is_booked {
          state.change_story(story.id, it => it.set_coauthors([id]))
        }
      }
    }

    set_shifts(edit state, id, shifts, now)
  }
}

fn to_slip(schedule: Schedule) -> Set<Text> {
  Set.of(schedule.pages.filter(it => it.outlook is :let_slip).map(it => it.id))
}

// Half of its pages were listed after work began, so a search from scratch would keep other pages.
fn night_with_pages_added(seed: Int, has_copy_out: Bool) -> State {
  var night = random_night(seed, editors: 6, pages: 14, max_stories: 3, length: 160)
  if has_copy_out { night = night.with_copy_out(seed) }
  var state = MadeUpNight { ..night, pages: night.pages[..7] }.state()
  ask_until_settled(edit state, minute(0))
  for page in night.pages[7..] { night.list_page(edit state, page) }

  state
}

test "after a change that harms no planned work, a page is only given up to keep more" {
  set_time_limit(120s)
  (change, has_copy_out) = (each(Harmless.all), each(false, true))
  for seed in 0..20 {
    var state = night_with_pages_added(seed, has_copy_out), rng = random.new(seed)
    shown = show_plan(edit state, minute(0))
    make_change(edit state, change, shown, edit rng)
    (before, after) = (to_slip(shown), to_slip(Schedule(state, minute(0))))
    expect after == before or after.size < before.size
  }
}

// ## Nights with copy still to come

// When editors ask for work, besides when the plan has a booking start for them.
type Habit = when_free_or_filed | only_when_booked

// When a writer files, and how many words.
data Delivery { story_id: Text, at: Moment, words: WordCount }

// Each story comes at its time or sooner, and with its words, or fewer if `may_be_shorter`.
fn deliveries(state: State, seed: Int, may_be_shorter: Bool) -> List<Delivery> {
  var rng = random.new(seed)
  state.open_pages().flat_map(((_, page)) => page.stories).filter_map(story => {
    at = (try story.expected_at) - rng.below(2) * rng.below(1200) * 1s
    cut = if may_be_shorter { rng.below(2) * 100 } else { 0 }
    Delivery { story_id: story.id, at: max(at, minute(0)), words: WordCount(story.words - cut) }
  })
}

// Plays a night in which stories come in, and looks at the plan all through it.
fn play_with_writers(take start: State, deliveries: [Delivery], habit: Habit) -> Set<Text> {
  var kept = Set<Text>()
  on_time = play_with(start, from: 0, delay: 0s, (state, now) => {
    filed = deliveries.filter(it => it.at == now)
    for it in filed { state.file_expected(it.story_id, "Text", it.words) }

    if habit is :when_free_or_filed {
      for (id, editor) in state.editors.all().to_list() {
        if not filed.is_empty() or asking_times(editor, 0s).has(now) {
          try_next_task(edit state, id, now)
        }
      }
    }

    // This fails if an editor is turned away as their booking starts.
    var bookings = check_plan(edit state, now, edit kept).assignments
    while bookings.first() is some(first) and first.starts_at == now {
      _ = next_task(edit state, first.editor_id, now)
      bookings = check_plan(edit state, now, edit kept).assignments
    }

    expect state.held_tasks().all(held => {
      deliveries.all(it => it.story_id != held.story_id or it.at <= held.hold.given_at)
    })

    deliveries.map(it => it.at) + bookings.map(it => it.starts_at)
  })

  expect on_time.has_all(kept)
  on_time
}

fn night_with_copy_out(seed: Int) -> State {
  random_night(seed, editors: 6, pages: 12, max_stories: 3, length: 160).with_copy_out(seed).state()
}

test "if stories come by their time, the pages of the first plan close on time, or else more do" {
  set_time_limit(120s)
  var overloaded = 0
  for seed in 0..15 {
    var state = night_with_copy_out(seed)
    shown = show_plan(edit state, minute(0))
    if shown.pages.any(it => it.reason == :no_room) { overloaded += 1 }
    on_time =
      play_with_writers(state, deliveries(state, seed, may_be_shorter: false), :when_free_or_filed)
    expect on_time == kept_pages(shown.plan) or on_time.size > kept_pages(shown.plan).size
  }

  expect overloaded >= 10
}

fn play_tight_night(seed: Int, habit: Habit) {
  var state = night_with_copy_out(seed)
  shown = show_plan(edit state, minute(0))
  leave_no_time_to_spare(edit state, shown)
  _ = play_with_writers(state, deliveries(state, seed, may_be_shorter: true), habit)
}

test "while copy is out, no look at the plan gives up a page except to keep more" (
  seed: Int,
  habit: Habit,
) {
  set_time_limit(120s)
  play_tight_night(seed, habit)
}

// This night lost a page when the saved plan had each task's shift, but not its turn.
test "the next plan can keep the last one's order" { play_tight_night(96, :only_when_booked) }

// ## Nights whose paces are measured as they go

// Half of its editors are newcomers, whose paces a single measurement moves a long way.
fn night_of_any_lengths(seed: Int) -> State {
  var night =
    random_night(seed, editors: 6, pages: 12, max_stories: 3, length: 160).with_any_lengths(seed)
  if seed % 2 == 1 { night = night.with_copy_out(seed).with_bylines(seed) }
  var state = night.state()
  for editor in night.editors[..3] { _ = state.editors.update(editor.id, it => it.forget_pace()) }

  state
}

test "with stories of any length, the pages of the first plan close on time, or else more do" {
  set_time_limit(120s)
  is_tight = each(false, true)
  var overloaded = 0
  for seed in 0..10 {
    var state = night_of_any_lengths(seed)
    draft = show_plan(edit state, minute(0))
    if is_tight { leave_no_time_to_spare(edit state, draft) }

    shown = show_plan(edit state, minute(0))
    if shown.pages.any(it => it.reason == :no_room) { overloaded += 1 }
    on_time =
      play_with_writers(state, deliveries(state, seed, may_be_shorter: false), :only_when_booked)
    expect on_time == kept_pages(shown.plan) or on_time.size > kept_pages(shown.plan).size
  }

  expect overloaded >= 8
}

// ## The store's rules

type Who = Int where 0 <= it <= 3
type Minutes = Int where 1 <= it <= 40

type Step =
  | ask(Who)
  | finish(Who)
  | release(Who)
  | change_shift(Who, Minutes)
  | let_go(Who)
  | share_bylines(Who)
  | wait(Minutes)
  | set_clock_back(Minutes)

fn take_step(edit state: State, edit now: Int, step: Step) {
  match step {
    :ask(who) => _ = ask(edit state, "editor{who}", now)
    :finish(who) => if state.task_of("editor{who}") is some(held) {
      finish_measured(edit state, held, minute(now))
    }
    :release(who) => if state.task_of("editor{who}") is some(held) {
      release(edit state, held.story_id, held.task)
    }
    :change_shift(who, length) => {
      shift = Shift { starts_at: minute(now), ends_at: minute(now + length) }
      set_shifts(edit state, "editor{who}", [shift], minute(now))
    }
    :let_go(who) => remove_editor(edit state, "editor{who}")
    :share_bylines(who) => for id in state.manuscripts.all().keys() {
      state.change_story(id, story => {
        story.set_coauthors(["editor{who}"]) catch error.Error { status: 400 | 409, .. } {}
      })
    }
    :wait(length) => now += length
    :set_clock_back(length) => now -= length
  }
}

// The search in main.tests seldom gets as far as finishing a task, so this goes straight to the
// desk.
test "however editors come and go, the desk keeps the store's rules" (
  seed: Int,
  steps: List<Step>,
) {
  var state = random_night(seed, editors: 4, pages: 3, max_stories: 2, length: 80).state(), now = 0
  ask_until_settled(edit state, minute(now))
  for step in steps {
    before = copy state
    take_step(edit state, edit now, step)
    var tx = saved_state.fake_tx("chief", minute(now), Role.chief.rank)
    saved_state.run_rules(before, state, edit tx)
    expect tx.broken_rule is none
  }
}
