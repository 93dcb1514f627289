// A page of the newspaper, with its stories.
import error
import server/store
import ./story { Line, Story }

pub const max_stories = 30

pub type Page {
  pub readonly name: Line,
  pub readonly closes_at: Moment,
  pub readonly has_slipped: Bool = false,  // The chief has given up on its closing time.
  pub readonly closed_at: Moment? = none,
  pub readonly stories: List<Story> = [],
}
  // A page closes only when all its stories are in, and their tasks are done.
  claim if @closed_at is not none {
    @stories.all(story => {
      story.expected_at is none
        and story.first_reading is :done(_)
        and story.second_reading is :done(_)
        and story.headlining is :done(_)
    })
  }
  // It never changes after that.
  claim every method {
    if (old @closed_at) is not none { identical(self, old self) }
  }
  // An id names one story.
  // allow(slow-guard): a page has at most 30 stories
  claim every j in 0..@stories.size {
    every i in 0..j { @stories[i].id != @stories[j].id }
  }

pub Page is store.Row

pub fn Page.new(take name: Line, closes_at: Moment) -> Page { Page { name, closes_at } }

pub fn Page.is_closed(self) -> Bool { @closed_at is not none }

pub fn Page.is_done(self) -> Bool { @stories.all(story => story.is_done()) }

pub fn Page.find_story(self, id: Str) -> Size? { @stories.find_where(story => story.id == id) }

pub fn Page.check_open(self) {
  if @is_closed() {
    fail error.conflict("That page has closed.", code: "page_closed")
  }
}

pub fn Page.revise(edit self, take name: Line, closes_at: Moment, has_slipped: Bool) {
  @check_open()
  @name = name
  @closes_at = closes_at
  @has_slipped = has_slipped
}

pub fn Page.close(edit self, now: Moment) {
  // An open page whose work is done can always be closed.
  claim succeeds == ((old @closed_at) is none and (old @stories).all(story => story.is_done()))
  claim if succeeds { @closed_at == now and @stories == old @stories }

  @check_open()
  if not @is_done() {
    fail error.conflict("That page still has tasks to do.", code: "unfinished")
  }

  @closed_at = now
}

pub fn Page.add(edit self, take story: Story) {
  require @find_story(story.id) is none

  @check_open()
  if @stories.size >= max_stories {
    fail error.conflict("A page has at most {max_stories} stories.", code: "page_full")
  }

  @stories.push(story)
}

pub fn Page.withdraw(edit self, position: Size) {
  @check_open()
  _ = @stories.remove(position)
}

pub fn Page.change_story<R: Owned, E>(
  edit self,
  position: Size,
  change: fn(edit Story) -> R fails E,
) -> R {
  @check_open()
  change(edit @stories[position])
}
