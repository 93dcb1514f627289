// A page of the newspaper.
import server/store

pub type Line = Text
  where not it.is_blank() and it.char_count() <= 200, "must have 1 to 200 characters"

pub type Page { pub name: Line, pub closes_at: Moment }
pub Page is store.Row

pub fn Page.new(take name: Line, closes_at: Moment) -> Page { Page { name, closes_at } }
