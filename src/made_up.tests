// Helpers that make up nights for the tests. Times are in minutes.
import ./editor { Editor, Shift }
import ./night { Night }
import ./page { Page }
import ./state { Manuscript, State }
import ./story { Story, WordCount }

pub fn minute(n: Int) -> Moment { Moment.epoch() + n * 1m }

// Adds an editor who takes `slowness` minutes for 100 words, and twice that for a headline.
pub fn add_editor(edit state: State, id: Str, slowness: Int, shifts: [(Int, Int)]) {
  var editor = Editor()
  editor.set_shifts(shifts.map(((from, to)) => Shift {
    starts_at: minute(from),
    ends_at: minute(to),
  }))

  for _ in 0..10 {
    editor.record(:first_reading, 100, slowness * 1m)
    editor.record(:headline, 100, slowness * 2m)
  }

  state.editors.put(id, editor)
}

// Each story is an author and a count of words. Its id is the page's, with its position.
pub fn add_page(edit state: State, id: Str, closes: Int, stories: [(Str, Int)]) {
  var page = Page(id, minute(closes))
  for position, (author, words) in stories {
    story_id = "{id}{position}"
    page.file(Story(story_id, "Title", author, WordCount(words)))
    state.manuscripts.put(story_id, Manuscript { page_id: id, text: "" })
  }

  state.pages.put(id, page)
}

pub fn night_at(state: State, now: Moment) -> Night {
  Night(state.open_pages(), state.editors.all().to_list(), now)
}
