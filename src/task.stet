// The three tasks that every story needs, and how far each has got.
import json { Json }

pub type Task = first_reading | second_reading | headline
pub Task is Json

pub fn Task.is_reading(self) -> Bool { self is not :headline }

// A task that's in an editor's hands. `editor` is a member's id, and `due_at` is when they're
// estimated to finish.
pub data Hold { editor: Text, given_at: Moment, due_at: Moment, shift_ends_at: Moment }
  where due_at <= shift_ends_at

// An editor may leave for class without a word, so anyone can be given their task after that.
pub fn Hold.has_lapsed(self, now: Moment) -> Bool { now > @shift_ends_at }

pub data Finished { editor: Text, at: Moment }

pub type Progress = waiting | held(Hold) | done(Finished)

// Whether this editor has the task or did it.
pub fn Progress.is_by(self, editor: Str) -> Bool {
  match self {
    :waiting => false
    :held(hold) => hold.editor == editor
    :done(finished) => finished.editor == editor
  }
}

// Whether the task can be given to someone.
pub fn Progress.is_open(self, now: Moment) -> Bool {
  match self {
    :waiting => true
    :held(hold) => hold.has_lapsed(now)
    :done(_) => false
  }
}
