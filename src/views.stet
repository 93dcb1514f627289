// What clients are shown of pages and stories. People are stored by id, and shown by name.
import json { Json }
import server/members { Members }
import ./page { Page }
import ./story { Story }

pub fn name_of(people: Members, id: Str) -> Text {
  people.get(id)?.name else panic("no account is ever removed")
}

pub data StoryView is Json { id: Text, title: Text, author: Text, words: Int, text: Text? = none }

pub fn story_view(people: Members, story: Story) -> StoryView {
  StoryView {
    id: story.id,
    title: story.title,
    author: name_of(people, story.author),
    words: story.words,
  }
}

pub data PageView is Json { id: Text, name: Text, closes_at: Moment, stories: List<StoryView> }

pub fn page_view(people: Members, id: Str, page: Page) -> PageView {
  PageView {
    id,
    name: page.name,
    closes_at: page.closes_at,
    stories: page.stories.map(story => story_view(people, story)),
  }
}
