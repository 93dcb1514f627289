// The routes by which writers file stories.
import error
import json { Json }
import server/http { Created, Reply, Request, Response }
import server/verbs { Verbs }
import ./access { AtLeastWriter }
import ./state { database }
import ./story { count_words, Line, max_text_size, Story }
import ./views { StoryView }

pub fn add_routes(edit router: http.Router<Text>) {
  // JSON can take six bytes to write one.
  router.with(http.Options { max_body: 7 * max_text_size }, group => {
    group.write("POST /pages/:id/stories", file)
  })

  router.read("GET /stories/:id", show)
  router.write("DELETE /stories/:id", withdraw)
}

data Filing is Json { title: Line, text: Text }

fn file(writer: AtLeastWriter, request: Request, id: Str, filing: Filing) -> Response {
  words = error.check_field("text", count_words(filing.text), "must be words, up to 100,000 bytes")
  database.write(request, writer.caller, (state, tx) => {
    story = Story(tx.new_id(), filing.title, tx.user_id, words)
    state.add_story(id, story, filing.text)
    Created(views.story_view(tx.members, story)).respond()
  })
}

fn show(_: AtLeastWriter, id: Str) -> StoryView {
  state = database.state()
  story = state.locate(id).story()
  StoryView { ..views.story_view(database.members(), story), text: state.text_of(id) }
}

fn withdraw(writer: AtLeastWriter, request: Request, id: Str) -> Response {
  database.write(request, writer.caller, (state, tx) => {
    access.permit_self_or_chief(tx, state.locate(id).story().author)
    state.withdraw(id)
    http.empty(204)
  })
}
