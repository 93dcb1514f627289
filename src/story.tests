import ./editor { Shift }
import ./made_up { headline_for, minute }

fn editor_between(start: Int, end: Int) -> Editor {
  var editor = Editor()
  editor.set_shifts([Shift { starts_at: minute(start), ends_at: minute(end) }])
  editor
}

// A newcomer is estimated to read this in ten minutes.
fn story_by(author: Str) -> Story { Story("id", "Dean quits", author, 500) }

test "an author may write the headline, but not read" {
  var story = story_by("ann")
  for task in Task.all {
    expect story.give(task, "ann", editor_between(0, 60), minute(0)) == (task is :headline)
  }
}

test "whoever has or did one reading isn't given the other" {
  var story = story_by("wes")
  editor = editor_between(0, 60)
  expect story.give(:second_reading, "ann", editor, minute(0))
  expect not story.give(:first_reading, "ann", editor, minute(0))
  _ = story.finish(:second_reading, "ann", none, minute(5))
  expect not story.give(:first_reading, "ann", editor, minute(5))
  expect story.give(:first_reading, "bo", editor, minute(5))
}

test "a task may end just as the shift does, but no later, and not start before it" {
  var story = story_by("wes")
  editor = editor_between(10, 30)
  expect not story.give(:first_reading, "ann", editor, minute(9))
  expect not story.give(:first_reading, "ann", editor, minute(20) + 1ms)
  expect story.give(:first_reading, "ann", editor, minute(20))
}

test "a task goes to someone else once its holder's shift is over" {
  var story = story_by("wes")
  expect story.give(:first_reading, "ann", editor_between(0, 20), minute(0))
  expect not story.give(:first_reading, "bo", editor_between(0, 60), minute(20))
  expect story.give(:first_reading, "bo", editor_between(0, 60), minute(21))
  expect story.finish(:first_reading, "ann", none, minute(22)) fails error.Error { status: 409, .. }
}

test "finished work stays done, and the headline's task needs a headline" {
  var story = story_by("wes")
  expect story.give(:headline, "ann", editor_between(0, 60), minute(0))
  expect story.finish(:headline, "ann", none, minute(1)) fails error.Error { status: 400, .. }
  _ = story.finish(:headline, "ann", "Dean out", minute(1))
  story.release(:headline)
  expect not story.give(:headline, "bo", editor_between(0, 60), minute(2))
  expect story.headline == "Dean out"
}

test "an editor who lengthens their shift keeps their task for longer" {
  var story = story_by("wes")
  expect story.give(:first_reading, "ann", editor_between(0, 20), minute(0))
  story.follow_shifts(:first_reading, editor_between(15, 40), minute(15))
  expect not story.give(:first_reading, "bo", editor_between(0, 60), minute(40))
  expect story.give(:first_reading, "bo", editor_between(0, 60), minute(41))
}

test "no task of an expected story is given out until it's filed" {
  var story = Story.expected("id", "Vote", "wes", 500, minute(10))
  task = each(Task.all)
  expect not story.give(task, "ann", editor_between(0, 60), minute(20))
  story.file(250)
  expect story.give(task, "ann", editor_between(0, 60), minute(20))
}

test "a story's length and time can change only while it's expected" {
  var story = Story.expected("id", "Vote", "wes", 500, minute(10))
  story.revise(600, none)
  expect (story.words, story.expected_at) == (600, minute(10))
  story.revise(none, minute(20))
  expect (story.words, story.expected_at) == (600, minute(20))

  story.file(300)
  expect story.revise(400, minute(30)) fails error.Error { status: 409, .. }
  expect story.file(400) fails error.Error { status: 409, .. }
  expect story == Story("id", "Vote", "wes", 300)
}

test "co-authors replace the earlier ones, keep their order, and stay when the story is filed" {
  var story = Story.expected("id", "Vote", "wes", 500, minute(10))
  expect story.coauthors == []
  story.set_coauthors(["wyn", "val"])
  story.set_coauthors(["uma", "val", "tom"])
  story.file(300)
  expect story.coauthors == ["uma", "val", "tom"]
  story.set_coauthors([])
  expect story == Story("id", "Vote", "wes", 300)
}

test "nobody is on a byline twice" {
  var story = story_by("wes")
  ids = each<Coauthors>(["wes"], ["val", "wes"], ["val", "val"], ["val", "uma", "val"])
  expect story.set_coauthors(ids) fails error.Error { status: 400, .. }
  expect story == story_by("wes")
}

test "a co-author may write the headline, but not read until they're off the byline" {
  var story = story_by("wes")
  story.set_coauthors(["ann", "bo", "cy"])
  (task, id) = (each(Task.all), each("ann", "bo", "cy"))
  expect story.could_go_to(task, id, minute(0)) == (task is :headline)
  expect story.give(task, id, editor_between(0, 60), minute(0)) == (task is :headline)

  story.release(task)
  story.set_coauthors([])
  expect story.give(task, id, editor_between(0, 60), minute(0))
}

test "whoever has or did a reading can't become a co-author, but a headline's writer can" {
  var story = story_by("wes")
  task = each(Task.all)
  expect story.give(task, "ann", editor_between(0, 60), minute(0))
  if each(false, true) { _ = story.finish(task, "ann", headline_for(task), minute(1)) }

  before = copy story
  if task is :headline {
    story.set_coauthors(["val", "ann"])
    expect story.progress(task) == before.progress(task)
  } else {
    expect story.set_coauthors(["val", "ann"]) fails error.Error { code: "is_reader", .. }
    expect story == before
  }
}
