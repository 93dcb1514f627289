// The routes by which the chief lists the stories to expect, and writers file stories and
// share their bylines.
import error
import json { Json }
import server/http { Created, Later, Reply, Request, Response }
import server/verbs { Verbs }
import ./access { AtLeastWriter, Chief }
import ./sent_time { SentTime }
import ./state { database }
import ./story { Coauthors, count_words, Line, max_text_size, Story, WordCount }
import ./views { StoryView }

pub fn add_routes(edit router: http.Router<Text>) {
  // JSON can take six bytes to write one.
  router.with(http.Options { max_body: 7 * max_text_size }, group => {
    group.write("POST /pages/:id/stories", file)
    group.write("POST /stories/:id/file", file_expected)
  })

  router.write("POST /pages/:id/expected", list_expected)
  router.read("GET /stories/:id", show)
  router.write("PATCH /stories/:id", revise)
  router.write("PUT /stories/:id/coauthors", set_coauthors)
  router.write("DELETE /stories/:id", withdraw)
}

fn words_in(text: Str) -> WordCount {
  error.check_field("text", count_words(text), "must be words, up to 100,000 bytes")
}

data Filing is Json { title: Line, text: Text }

fn file(writer: AtLeastWriter, request: Request, id: Str, filing: Filing) -> Response {
  words = words_in(filing.text)
  database.write(request, writer.caller, (state, tx) => {
    story = Story(tx.new_id(), filing.title, tx.user_id, words)
    state.add_story(id, story, filing.text)
    Created(views.story_view(tx.members, story)).respond()
  })
}

type ExpectedWords = Int where 1 <= it <= 50_000

data NewExpected is Json { title: Line, author: Text, words: ExpectedWords, expected_at: SentTime }

fn list_expected(chief: Chief, request: Request, id: Str, new: NewExpected) -> Response {
  database.write(request, chief, (state, tx) => {
    author = access.staff_named(tx, new.author)
    story = Story.expected(tx.new_id(), new.title, author.id, new.words, new.expected_at)
    state.add_story(id, story, none)
    Created(views.story_view(tx.members, story)).respond()
  })
}

data StoryChanges is Json { words: ExpectedWords? = none, expected_at: SentTime? = none }

// Here and below, the body is read last, so that someone who isn't allowed always gets 403.
fn revise(writer: AtLeastWriter, request: Request, id: Str, body: Later<StoryChanges>) -> Response {
  database.write(request, writer.caller, (state, tx) => {
    story = state.locate(id).story()
    access.permit_self_or_chief(tx, story.author)
    story.check_expected()
    new = body.read()
    state.change_story(id, it => it.revise(new.words, new.expected_at))
    views.changed_story(tx.members, state, id)
  })
}

data Delivery is Json { text: Text }

fn file_expected(
  writer: AtLeastWriter,
  request: Request,
  id: Str,
  body: Later<Delivery>,
) -> Response {
  database.write(request, writer.caller, (state, tx) => {
    story = state.locate(id).story()
    if tx.user_id != story.author { fail error.forbidden() }
    story.check_expected()
    text = body.read().text
    state.file_expected(id, text, words_in(text))
    views.changed_story(tx.members, state, id)
  })
}

data Byline is Json { names: Coauthors }

fn set_coauthors(
  writer: AtLeastWriter,
  request: Request,
  id: Str,
  body: Later<Byline>,
) -> Response {
  database.write(request, writer.caller, (state, tx) => {
    found = state.locate(id)
    access.permit_self_or_chief(tx, found.story().author)
    found.page.check_open()
    ids = body.read().names.map(name => access.staff_named(tx, name).id)
    state.change_story(id, it => it.set_coauthors(ids))
    views.changed_story(tx.members, state, id)
  })
}

fn show(_: AtLeastWriter, id: Str) -> StoryView {
  state = database.state()
  views.story_view_with_text(database.members(), state, state.locate(id).story())
}

fn withdraw(writer: AtLeastWriter, request: Request, id: Str) -> Response {
  database.write(request, writer.caller, (state, tx) => {
    access.permit_self_or_chief(tx, state.locate(id).story().author)
    state.withdraw(id)
    http.empty(204)
  })
}
