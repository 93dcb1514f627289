// A story that has been filed or is expected, and who may do which of its tasks.
import error
import unicode
import server/store
import ./editor { Editor }
import ./task { Finished, Hold, Progress, Task }

pub type Line = Text
  where not it.is_blank() and it.char_count() <= 200, "must have 1 to 200 characters"

pub const max_text_size = 100_000

pub type WordCount = Int where 1 <= it <= max_text_size

// Returns none if the text has no words, or is too long.
pub fn count_words(text: Str) -> WordCount? {
  if text.size > max_text_size { return none }
  WordCount.of(unicode.words(text).size)
}

expect count_words(" Dean\u{a0}quits,\n\nagain ") == 3
expect count_words("\u{a0}") is none

// Members are named in a request, and are stored by id.
pub type Coauthors = List<Text> where it.size <= 3, "must have at most three people"

// The text is stored apart, since it's long and never changes. `author` and `coauthors` are
// members' ids. Until the story is filed, it has an `expected_at`, and its `words` are what was
// promised.
pub type Story {
  pub readonly id: Text,
  pub readonly title: Line,
  pub readonly author: Text,
  pub readonly words: WordCount,
  pub readonly first_reading: Progress = :waiting,
  pub readonly second_reading: Progress = :waiting,
  pub readonly headlining: Progress = :waiting,
  pub readonly headline: Line? = none,
  pub readonly expected_at: Moment? = none,
  pub readonly coauthors: Coauthors = [],
}
  // It has at most three co-authors, who are all different, and none is its author.
  claim @coauthors.size <= 3 and every j in 0..@coauthors.size {
    @coauthors[j] != @author and every i in 0..j { @coauthors[i] != @coauthors[j] }
  }
  // No task of a story is handed out before it's filed.
  claim if @expected_at is not none {
    @first_reading is :waiting and @second_reading is :waiting and @headlining is :waiting
  }
  // Nobody reads their own story.
  claim assignee(@first_reading) != @author and assignee(@second_reading) != @author
  claim every id in @coauthors {
    assignee(@first_reading) != id and assignee(@second_reading) != id
  }
  // Its two readings go to different editors.
  claim assignee(@first_reading) is none or assignee(@first_reading) != assignee(@second_reading)
  // The headline's task can't be done without writing one.
  claim (@headlining is :done(_)) == (@headline is not none)
  // Finished work is never undone.
  claim every method { @keeps_work_of(old self) }

pub Story is store.Row

// This is for the claims alone, so that a mistake in the code's own test makes their proof fail.
fn assignee(progress: Progress) -> Text? {
  match progress {
    :waiting => none
    :held(Hold { editor, .. }) | :done(Finished { editor, .. }) => editor
  }
}

pub spec fn lasts_for_shift(hold: Hold, editor: Editor, now: Moment) -> Bool {
  any shift in editor.shifts {
    shift.starts_at <= now <= shift.ends_at and shift.ends_at == hold.shift_ends_at
  }
}

pub fn Story.new(take id: Text, take title: Line, take author: Text, words: WordCount) -> Story {
  Story { id, title, author, words }
}

pub fn Story.expected(
  take id: Text,
  take title: Line,
  take author: Text,
  words: WordCount,
  expected_at: Moment,
) -> Story {
  Story { id, title, author, words, expected_at }
}

pub fn Story.is_filed(self) -> Bool { @expected_at is none }

pub fn Story.is_late(self, now: Moment) -> Bool { @expected_at is some(at) and now > at }

pub fn Story.check_expected(self) {
  if @is_filed() {
    fail error.conflict("That story has already been filed.", code: "already_filed")
  }
}

// Changes what's expected. What's none stays as it was.
pub fn Story.revise(edit self, words: WordCount?, expected_at: Moment?) {
  @check_expected()
  @words = words else @words
  @expected_at = expected_at else @expected_at
}

// Makes an expected story an ordinary one, with the words that its text really has.
pub fn Story.file(edit self, words: WordCount) {
  @check_expected()
  @words = words
  @expected_at = none
}

pub fn Story.set_coauthors(edit self, take ids: Coauthors) {
  // Nothing else of the story changes, and a list that's refused changes nothing.
  claim identical(self, if succeeds { Story { ..old self, coauthors: old ids } } else { old self })

  // Nobody is left off for no reason.
  spec readers = [assignee(old @first_reading), assignee(old @second_reading)]
  claim succeeds == every j, id in old ids {
    id != @author and not readers.has(id) and every i in 0..j { (old ids)[i] != id }
  }

  if ids.has(@author) or Set.of(ids).size < ids.size {
    fail error.bad_request("Name each co-author once, and leave out the story's author.")
  }

  // A hold that has lapsed counts too, since its editor may still finish the reading.
  if ids.any(id => @first_reading.is_by(id) or @second_reading.is_by(id)) {
    fail error.conflict("Someone on that list has or did one of its readings.", code: "is_reader")
  }

  @coauthors = ids
}

fn Story.is_written_by(self, member_id: Str) -> Bool {
  member_id == @author or @coauthors.has(member_id)
}

pub fn Story.progress(self, task: Task) -> Progress {
  match task {
    :first_reading => @first_reading
    :second_reading => @second_reading
    :headline => @headlining
  }
}

pub fn Story.is_done(self) -> Bool {
  @first_reading is :done(_) and @second_reading is :done(_) and @headlining is :done(_)
}

// Whether this is still the same story, with all the work that had been finished on it. Its length
// is fixed once it's filed.
pub fn Story.keeps_work_of(self, earlier: Story) -> Bool {
  (@id, @title, @author) == (earlier.id, earlier.title, earlier.author)
    and (earlier.expected_at is not none or (@expected_at is none and @words == earlier.words))
    and (earlier.first_reading is not :done(_) or @first_reading == earlier.first_reading)
    and (earlier.second_reading is not :done(_) or @second_reading == earlier.second_reading)
    and (earlier.headlining is not :done(_) or @headlining == earlier.headlining)
    and (earlier.headline is none or @headline == earlier.headline)
}

fn Story.allows(self, task: Task, editor_id: Str) -> Bool {
  // Only the two rules about readings bar anyone.
  spec other = if task is :first_reading { @second_reading } else { @first_reading }
  spec is_own = editor_id == @author or any id in @coauthors { id == editor_id }
  claim result == (task is :headline or (not is_own and assignee(other) != editor_id))

  match task {
    :first_reading => not @is_written_by(editor_id) and not @second_reading.is_by(editor_id)
    :second_reading => not @is_written_by(editor_id) and not @first_reading.is_by(editor_id)
    :headline => true
  }
}

// For the claim below: the story once this editor has asked for more, and so lost a lapsed hold.
fn Story.after_asking(self, editor_id: Str, now: Moment) -> Story {
  var story = copy self
  for task in Task.all {
    hold = story.hold_on(task) else continue
    if hold.editor == editor_id and now > hold.shift_ends_at { story.release(task) }
  }

  story
}

// Whether this editor could be given the task later, once the story is in. A hold that has lapsed
// doesn't bar them, since it's released when they ask for more.
pub fn Story.could_go_to(self, task: Task, editor_id: Str, now: Moment) -> Bool {
  // The planner asks this and `give` asks `allows`, so they have to agree.
  claim result == @after_asking(editor_id, now).allows(task, editor_id)

  other = match task {
    :first_reading => @second_reading
    :second_reading => @first_reading
    :headline => return true
  }

  not @is_written_by(editor_id) and (other.is_open(now) or not other.is_by(editor_id))
}

// Gives the task to this editor, or returns false if a rule forbids that.
pub fn Story.give(edit self, task: Task, editor_id: Str, editor: Editor, now: Moment) -> Bool {
  spec finish = now + editor.estimate(task, (old self).words)
  spec fits = any shift in editor.shifts { shift.starts_at <= now and finish <= shift.ends_at }

  // No editor is given a task that's estimated to run past the end of their shift.
  claim if result {
    fits and @progress(task) is :held(hold) and hold.editor == editor_id
  }

  // It stays theirs until that shift ends.
  claim if result {
    @progress(task) is :held(hold) and hold.due_at == finish and lasts_for_shift(hold, editor, now)
  }

  // Nobody is turned away for no reason.
  spec is_ready = (old @expected_at) is none and (old self).progress(task).is_open(now)
  claim result == (fits and is_ready and (old self).allows(task, editor_id))

  // A task is never taken from someone who has done it, or who has it and is still on shift.
  claim match (old self).progress(task) {
    :waiting => true
    :held(hold) => not result or hold.shift_ends_at < now
    :done(_) => not result
  }

  claim result or identical(self, old self)

  if not @is_filed() or not @progress(task).is_open(now) or not @allows(task, editor_id) {
    return false
  }

  due_at = now + editor.estimate(task, @words)
  shift = editor.shift_covering(now, due_at) else return false
  @set_hold(task, Hold { editor: editor_id, given_at: now, due_at, shift_ends_at: shift.ends_at })
  true
}

fn Story.set_hold(edit self, task: Task, take hold: Hold) {
  proved require @is_filed() and @allows(task, hold.editor) and @progress(task) is not :done(_)

  match task {
    :first_reading => @first_reading = :held(hold)
    :second_reading => @second_reading = :held(hold)
    :headline => @headlining = :held(hold)
  }
}

// Call this when the holder's shifts have changed. It puts the task back if it no longer fits.
pub fn Story.follow_shifts(edit self, task: Task, holder: Editor, now: Moment) {
  claim if (old self).progress(task) is :held(was) and now <= was.shift_ends_at {
    match @progress(task) {
      :held(hold) => hold.editor == was.editor
        and hold.due_at == was.due_at
        and lasts_for_shift(hold, holder, now)
      :waiting =>
        not holder.shifts.any(it => it.starts_at <= now <= it.ends_at and was.due_at <= it.ends_at)
      :done(_) => false
    }
  }

  hold = @hold_on(task) else return
  if hold.has_lapsed(now) { return }
  shift = holder.shift_covering(now, max(now, hold.due_at)) else return @release(task)
  @set_hold(task, Hold { ..hold, shift_ends_at: shift.ends_at })
}

// Marks the task as done by its holder, and returns the hold that they had.
pub fn Story.finish(edit self, task: Task, editor_id: Str, headline: Line?, now: Moment) -> Hold {
  // Only the editor who was given a task can finish it.
  claim if succeeds {
    (old self).progress(task) is :held(hold)
      and hold.editor == editor_id
      and @progress(task) is :done(_)
  }

  claim if fails { identical(self, old self) }

  // Its holder always can, with a headline if that's the task.
  claim if (old self).progress(task) is :held(hold) and hold.editor == editor_id {
    succeeds == ((task is :headline) == (headline is not none))
  }

  hold = @hold_on(task) else fail not_yours()
  if hold.editor != editor_id { fail not_yours() }
  if task.is_reading() == (headline is not none) {
    fail error.bad_request("Send a headline for that task, and for no other.", code: "bad_headline")
  }

  done: Progress = :done(Finished { editor: editor_id, at: now })
  match task {
    :first_reading => @first_reading = done
    :second_reading => @second_reading = done
    :headline => {
      @headlining = done
      @headline = headline
    }
  }

  hold
}

fn not_yours() -> error.Error {
  error.conflict("You don't have that task.", code: "not_yours")
}

pub fn Story.hold_on(self, task: Task) -> Hold? {
  if @progress(task) is :held(hold) { hold } else { none }
}

// Puts the task back, if someone has it.
pub fn Story.release(edit self, task: Task) {
  if @hold_on(task) is none { return }
  match task {
    :first_reading => @first_reading = :waiting
    :second_reading => @second_reading = :waiting
    :headline => @headlining = :waiting
  }
}
