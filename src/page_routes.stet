// The routes by which the chief lists pages.
import json { Json }
import server/http { Created, Reply, Request, Response }
import server/verbs { Verbs }
import ./access { Chief }
import ./page { Line, Page }
import ./state { database }

pub fn add_routes(edit router: http.Router<Text>) { router.write("POST /pages", create) }

data PageView is Json { id: Text, name: Text, closes_at: Moment }

fn view(id: Str, page: Page) -> PageView {
  PageView { id, name: page.name, closes_at: page.closes_at }
}

data Listing is Json { name: Line, closes_at: Moment }

fn create(chief: Chief, request: Request, listing: Listing) -> Response {
  database.write(request, chief, (state, tx) => {
    (id, page) = (tx.new_id(), Page(listing.name, listing.closes_at))
    state.pages.insert(id, page)
    Created(view(id, page)).respond()
  })
}
