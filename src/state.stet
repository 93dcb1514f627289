// The stored data, and the rules that every change to it has to follow.
import error
import server/saved_state { Tx }
import server/store
import ./access
import ./page { Page }
import ./story { Story }

pub data Manuscript { page_id: Text, text: Text }

pub type State {
  pub pages: store.Table<Text, Page> = store.Table(),
  pub manuscripts: store.Table<Text, Manuscript> = store.Table(),  // by story id
}

pub State is store.Tables

pub const database = saved_state.Database<State>.new()

// A copy of the page that a story is on, and the story's position there.
pub data Located { page_id: Text, page: Page, position: Size }

pub fn Located.story(self) -> Story { @page.stories[@position] }

// Fails with 404 if there's no such story.
pub fn State.locate(self, story_id: Str) -> Located {
  page_id = error.found(@manuscripts.read(story_id, it => it.page_id))
  page = @pages.get(page_id) else panic("a manuscript is removed with its page")
  position = page.find_story(story_id) else panic("a manuscript is removed with its story")
  Located { page_id, page, position }
}

pub fn State.text_of(self, story_id: Str) -> Text {
  @manuscripts.get(story_id)?.text else panic("every story has a manuscript")
}

pub State is saved_state.Stored {
  keeps_members = true

  fn rules(before: State, after: State, edit tx: Tx) {
    State { pages, manuscripts: _ } = after  // A new table won't compile until it's listed here.

    same_decisions = pages.all_changes(before.pages, (_, was, now) => {
      was is some(a) and now is some(b) and a.name == b.name and a.closes_at == b.closes_at
    })

    tx.guard_rule("only the chief decides about pages", same_decisions or access.is_chief(tx))
  }
}
