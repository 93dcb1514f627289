// Helpers that make up nights for the tests. A time that's an Int is in minutes.
import random
import ./editor { Editor, Shift }
import ./page { Page }
import ./state { State }
import ./story { Coauthors, Line, Story, WordCount }
import ./task { Task }

pub fn minute(n: Int) -> Moment { Moment.epoch() + n * 1m }

// Adds an editor who takes `slowness` minutes for 100 words, and twice that for a headline.
pub fn add_editor(edit state: State, id: Str, slowness: Int, shifts: [(Int, Int)]) {
  var editor = Editor()
  editor.set_shifts(shifts.map(((from, to)) => Shift {
    starts_at: minute(from),
    ends_at: minute(to),
  }))

  for _ in 0..10 {
    editor.record(:first_reading, 100, slowness * 1m)
    editor.record(:headline, 100, slowness * 2m)
  }

  state.editors.put(id, editor)
}

// Each of them reads 100 words a minute, and is there all night.
pub fn with_editors(ids: [Str]) -> State {
  var state = State {}
  for id in ids { add_editor(edit state, id, 1, [(0, 600)]) }

  state
}

// Each story is filed, and is an author and a count of words.
pub fn add_page(edit state: State, id: Str, closes_at: Moment, stories: [(Text, Int)]) {
  state.pages.put(id, Page(id, closes_at))
  for (author, words) in stories { add_filed(edit state, id, author, words) }
}

pub fn add_filed(edit state: State, page_id: Str, author: Str, words: Int) {
  story = Story(next_story_id(state, page_id), "Title", author, WordCount(words))
  state.add_story(page_id, story, "")
}

pub fn add_expected(edit state: State, page_id: Str, author: Str, words: Int, at: Moment) {
  story = Story.expected(next_story_id(state, page_id), "Title", author, WordCount(words), at)
  state.add_story(page_id, story, none)
}

// A story's id is its page's, with its position.
fn next_story_id(state: State, page_id: Str) -> Text {
  page = state.pages.get(page_id) else panic("the page comes first")
  "{page_id}{page.stories.size}"
}

pub fn move_closing(edit state: State, id: Str, closes_at: Moment) {
  expect state.pages.update(id, page => page.revise(page.name, closes_at, page.has_slipped))
}

// What an editor sends with this task as they finish it.
pub fn headline_for(task: Task, headline: Line = "Headline") -> Line? {
  if task is :headline { headline } else { none }
}

pub data MadeUpEditor { id: Text, slowness: Int, shifts: List<(Int, Int)> }
pub data MadeUpPage { id: Text, closes: Int, stories: List<(Text, Int)> }

pub data MadeUpNight {
  editors: List<MadeUpEditor>,
  pages: List<MadeUpPage>,
  expected: Map<Text, Int> = Map(),         // by story id, for those that aren't filed yet
  coauthors: Map<Text, Coauthors> = Map(),  // by story id
}

// Returns a night of about `length` minutes. Editors write many of its stories.
pub fn random_night(
  seed: Int,
  editors: Size,
  pages: Size,
  max_stories: Int,
  length: Int,
) -> MadeUpNight {
  var rng = random.new(seed)
  MadeUpNight {
    editors: List.filled_by(editors, position => {
      arrives = rng.below(2) * rng.below(length / 2)
      leaves = arrives + rng.between(length / 8, length / 2)
      returns = leaves + rng.between(1, length / 4)
      var shifts: List<(Int, Int)> = [(arrives, leaves)]
      if rng.chance(0.5) { shifts.push((returns, returns + rng.between(1, length / 2))) }
      MadeUpEditor { id: "editor{position}", slowness: rng.between(1, 3), shifts }
    }),
    pages: List.filled_by(pages, position => MadeUpPage {
      id: "page{position}-",
      closes: 10 * rng.between(length / 40, length / 10),
      stories: List.filled_by(Size(rng.between(1, max_stories)), _ => {
        ("editor{rng.below(2 * editors)}", 200 * rng.between(1, 4))
      }),
    }),
  }
}

// Returns this night with about half of its stories still to come, each before its page closes.
pub fn MadeUpNight.with_copy_out(self, seed: Int) -> MadeUpNight {
  var rng = random.new(~seed), expected = Map<Text, Int>()
  for page in @pages {
    for position in 0..page.stories.size {
      if rng.chance(0.5) {
        expected["{page.id}{position}"] = rng.below(page.closes * 3 / 4)
      }
    }
  }

  MadeUpNight { ..self, expected }
}

// Returns this night with about half of its expected stories already late at minute 0.
pub fn MadeUpNight.with_late_copy(self, seed: Int) -> MadeUpNight {
  var rng = random.new(seed ^ 3), night = copy self
  for id in @expected.keys() {
    if rng.chance(0.5) { night.expected[id] = -rng.between(1, 20) }
  }

  night
}

// Returns this night with up to three co-authors on each story, some of whom are editors.
pub fn MadeUpNight.with_bylines(self, seed: Int) -> MadeUpNight {
  var rng = random.new(seed ^ 1), coauthors = Map<Text, Coauthors>()
  people = List.filled_by<Text>(3 * @editors.size, it => "editor{it}")
  for page in @pages {
    for position, (author, _) in page.stories {
      others = people.filter(it => it != author)
      coauthors["{page.id}{position}"] = rng.sample(others, Size(rng.below(4)))
    }
  }

  MadeUpNight { ..self, coauthors }
}

// Returns this night with stories of 80 to 900 words, so that most estimates are rounded.
pub fn MadeUpNight.with_any_lengths(self, seed: Int) -> MadeUpNight {
  var rng = random.new(seed ^ 2), night = copy self
  for edit page in night.pages {
    for edit story in page.stories { story.1 = rng.between(80, 900) }
  }

  night
}

pub fn MadeUpNight.state(self) -> State {
  var state = State {}
  for editor in @editors {
    add_editor(edit state, editor.id, editor.slowness, editor.shifts)
  }

  for page in @pages { @list_page(edit state, page) }
  for id, ids in @coauthors { state.change_story(id, story => story.set_coauthors(ids)) }

  state
}

// Adds one of this night's pages to the state.
pub fn MadeUpNight.list_page(self, edit state: State, page: MadeUpPage) {
  add_page(edit state, page.id, minute(page.closes), [])
  for position, (author, words) in page.stories {
    match @expected.get("{page.id}{position}") {
      some(at) => add_expected(edit state, page.id, author, words, minute(at))
      none => add_filed(edit state, page.id, author, words)
    }
  }
}
