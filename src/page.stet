// A page of the newspaper, with its stories.
import error
import server/store
import ./story { Line, Story }

pub const max_stories = 30

pub type Page { pub name: Line, pub closes_at: Moment, pub readonly stories: List<Story> = [] }
pub Page is store.Row

pub fn Page.new(take name: Line, closes_at: Moment) -> Page { Page { name, closes_at } }

pub fn Page.find_story(self, id: Str) -> Size? { @stories.find_where(story => story.id == id) }

pub fn Page.file(edit self, take story: Story) {
  if @stories.size >= max_stories {
    fail error.conflict("A page has at most {max_stories} stories.", code: "page_full")
  }

  @stories.push(story)
}

pub fn Page.withdraw(edit self, position: Size) { _ = @stories.remove(position) }

pub fn Page.change_story<R: Owned, E>(
  edit self,
  position: Size,
  change: fn(edit Story) -> R fails E,
) -> R {
  change(edit @stories[position])
}
