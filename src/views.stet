// What clients are shown of pages and stories. People are stored by id, and shown by name.
import json { Json }
import server/http { Response }
import server/members { Members }
import ./page { Page }
import ./state { State }
import ./story { Story }
import ./task { Progress }

pub fn name_of(people: Members, id: Str) -> Text {
  people.get(id)?.name else panic("no account is ever removed")
}

type TaskStatus = waiting | held | done

data TaskView {
  status: TaskStatus,
  editor: Text? = none,
  due_at: Moment? = none,
  done_at: Moment? = none,
}

fn task_view(people: Members, progress: Progress) -> TaskView {
  match progress {
    :waiting => TaskView { status: :waiting }
    :held(hold) => TaskView {
      status: :held,
      editor: name_of(people, hold.editor),
      due_at: hold.due_at,
    }
    :done(done) => TaskView {
      status: :done,
      editor: name_of(people, done.editor),
      done_at: done.at,
    }
  }
}

data TasksView { first_reading: TaskView, second_reading: TaskView, headline: TaskView }

pub data StoryView is Json {
  id: Text,
  title: Text,
  author: Text,
  coauthors: List<Text>,
  words: Int,
  expected_at: Moment?,
  headline: Text?,
  tasks: TasksView,
  text: Text? = none,
}

pub fn story_view(people: Members, story: Story) -> StoryView {
  StoryView {
    id: story.id,
    title: story.title,
    author: name_of(people, story.author),
    coauthors: story.coauthors.map(id => name_of(people, id)),
    words: story.words,
    expected_at: story.expected_at,
    headline: story.headline,
    tasks: TasksView {
      first_reading: task_view(people, story.first_reading),
      second_reading: task_view(people, story.second_reading),
      headline: task_view(people, story.headlining),
    },
  }
}

// The text is long, so it's only sent to someone who has asked for the story or has one of its
// tasks.
pub fn story_view_with_text(people: Members, state: State, story: Story) -> StoryView {
  StoryView { ..story_view(people, story), text: state.text_of(story.id) }
}

// The reply to a request that has changed this story.
pub fn changed_story(people: Members, state: State, id: Str) -> Response {
  http.json_of(200, story_view(people, state.locate(id).story()))
}

pub data PageView is Json {
  id: Text,
  name: Text,
  closes_at: Moment,
  slipped: Bool,
  closed_at: Moment?,
  stories: List<StoryView>,
}

pub fn page_view(people: Members, id: Str, page: Page) -> PageView {
  PageView {
    id,
    name: page.name,
    closes_at: page.closes_at,
    slipped: page.has_slipped,
    closed_at: page.closed_at,
    stories: page.stories.map(story => story_view(people, story)),
  }
}
