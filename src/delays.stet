// The writers and editors who are behind, for the chief to chase. These lists are sent as they are,
// so people are in them by name. `name_of` finds that from a member's id.
import json { Json }
import ./state { held_tasks_on, State }
import ./task { Task }

// `page` is a page's id.
pub data LateStory is Json {
  id: Text,
  title: Text,
  author: Text,
  coauthors: List<Text>,
  page: Text,
  expected_at: Moment,
}

// Returns the stories whose time has passed, the longest overdue first.
pub fn late_stories(state: State, now: Moment, name_of: fn(Str) -> Text) -> List<LateStory> {
  var late = List<LateStory>()
  for (page_id, page) in state.open_pages() {
    for story in page.stories {
      if story.is_late(now) and story.expected_at is some(expected_at) {
        late.push(LateStory {
          id: story.id,
          title: story.title,
          author: name_of(story.author),
          coauthors: story.coauthors.map(id => name_of(id)),
          page: page_id,
          expected_at,
        })
      }
    }
  }

  late.sorted_by(it => (it.expected_at, it.id[..]))
}

// `story` and `page` are ids.
pub data OverdueTask is Json {
  story: Text,
  title: Text,
  page: Text,
  task: Task,
  editor: Text,
  due_at: Moment,
}

// Returns the tasks that are still held after they were due, even if the hold has lapsed. The
// longest overdue is first.
pub fn overdue_tasks(state: State, now: Moment, name_of: fn(Str) -> Text) -> List<OverdueTask> {
  var overdue = List<OverdueTask>()
  for (page_id, page) in state.open_pages() {
    for held in held_tasks_on(page).filter(it => now > it.hold.due_at) {
      position = page.find_story(held.story_id) else panic("the task is on this page")
      overdue.push(OverdueTask {
        story: held.story_id,
        title: page.stories[position].title,
        page: page_id,
        task: held.task,
        editor: name_of(held.hold.editor),
        due_at: held.hold.due_at,
      })
    }
  }

  overdue.sorted_by(it => (it.due_at, it.editor[..]))
}
