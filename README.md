# Copy Desk Before Deadline

This is an HTTP service for a student newspaper's print night. It feeds stories to the editors so that whole pages close on time, and it names the pages to give up early.

The chief lists pages and the stories to expect, and writers file stories. Each story needs two readings and a headline, which are its tasks. Editors list their shifts and ask for their next task. The service estimates each task from its word count and the editor's measured pace, and plans to finish as many pages as it can. NOTES.md has the rules, and the choices made where the spec is silent. To read the code, start at the top of src/main.stet.

## Run it

    stet build
    CHIEF_NAME=chief CHIEF_PASSWORD='a long password' tmp/main

It listens on `HOST` and `PORT` (127.0.0.1:8080), and keeps its data in the folder `DATA` (data/).

### A night with one page too many

Run this in another terminal, while the server is new. It needs curl and Python 3.

```sh
api() { curl -s -X "$2" "127.0.0.1:8080$3" -H "Authorization: Bearer $1" -H 'Content-Type: application/json' -d "$4"; echo; }
field() { python3 -c "import json, sys; print(json.load(sys.stdin)$1)"; }
in_minutes() { python3 -c "import time; print(time.strftime('%FT%TZ', time.gmtime(time.time() + 60 * $1)))"; }

# The chief takes on two editors, who list their shifts.
chief=$(api - POST /login '{"name":"chief","password":"a long password"}' | field '["token"]')
hire() {
  token=$(api - POST /join '{"name":"'$1'","password":"another password"}' | field '["token"]')
  api $chief PUT /people/$1/role '{"role":"editor"}' > /dev/null
  api $token PUT /editors/$1/shifts '{"shifts":[{"starts_at":"'$(in_minutes 0)'","ends_at":"'$(in_minutes 90)'"}]}' > /dev/null
  echo $token
}
ann=$(hire ann); bo=$(hire bo)

# Each page gets a story of 500 words, which keeps both editors busy for 10 minutes or more.
list_page() {
  page=$(api $chief POST /pages '{"name":"'$1'","closes_at":"'$(in_minutes $2)'"}' | field '["id"]')
  api $chief POST /pages/$page/stories '{"title":"News","text":"'"$(python3 -c "print('word ' * 500)")"'"}' > /dev/null
  echo $page
}
front=$(list_page Front 20); arts=$(list_page Arts 21)

# There's only time for one, so the plan proposes the other, and the chief lets it slip.
api $chief GET /plan | field '["let_slip"][0]["name"]'                  # Arts
api $chief PATCH /pages/$arts '{"slipped":true}' | field '["slipped"]'  # True

# The editors ask for Front's three tasks, and finish them.
do_task() {
  handout=$(api $1 POST /next)
  story=$(echo "$handout" | field '["story"]["id"]'); task=$(echo "$handout" | field '["task"]')
  if [ $task = headline ]; then work='{"headline":"Dean quits"}'; else work='{}'; fi
  api $1 POST /stories/$story/$task/finish "$work" | field "['tasks']['$task']['status']"
}
do_task $ann; do_task $bo; do_task $ann                                 # done, three times

# The chief closes it.
api $chief POST /pages/$front/close | field '["closed_at"]'             # the time just now
```

The plan only proposes. To save Arts, the chief would have let Front slip in its place.

### The chief's role

At every start, the account that `CHIEF_NAME` names becomes the only chief. Names match as at login.

- **To hand the role on,** restart with the new chief's name, and a `CHIEF_PASSWORD` for them. A new name gets an account. An existing account keeps its stories, work, task, shifts and pace, but its password becomes `CHIEF_PASSWORD` and its sessions end. The old chief becomes an outsider, loses their shifts, pace and task, and can be given any other role.
- **To replace the chief's own password,** restart twice, since `CHIEF_PASSWORD` is ignored for an account that's already chief. First use a spare name that's nobody's, and then the chief's name with the new password. The chief keeps their stories and finished work, but has to list their shifts again.

If the password is needed, and is missing or one that sign-up would refuse, no account changes. The server logs a warning and serves, or exits if it has no accounts. With no `CHIEF_NAME`, nothing changes.

## Routes

Bodies are JSON, times are RFC 3339, and a failure is `{"error": code, "message": …}`. The roles are `outsider`, `writer`, `editor` and `chief`, and each can do what those before it can.

| Route | Who | What |
|-|-|-|
| `POST /join`, `/login` | anyone | `{name, password}` returns a `token`, which `POST /logout` ends. A newcomer is an outsider |
| `GET /people` | writer | Everyone's name and role |
| `PUT /people/:name/role` | chief | `{role}` |
| `PUT /people/:name/password` | chief | `{password}` replaces someone else's and ends their sessions, or fails with 400 `bad_password` if sign-up would refuse it |
| `POST /pages` | chief | `{name, closes_at}` |
| `GET /pages`, `/pages/:id` | writer | Open pages and their stories, or closed ones with `?closed=true` |
| `PATCH /pages/:id` | chief | Any of `{name, closes_at, slipped}`. `{"slipped": true}` gives a page up |
| `POST /pages/:id/close` | chief | Closes it, or fails with 409 `unfinished` |
| `DELETE /pages/:id` | chief | Deletes an open page that has no stories |
| `POST /pages/:id/stories` | writer | `{title, text}` |
| `POST /pages/:id/expected` | chief | `{title, author, words, expected_at}` lists a story that's still to come, or fails with 409 `not_staff` for an outsider |
| `PATCH /stories/:id` | its author, or chief | Any of `{words, expected_at}`, or 409 `already_filed` |
| `POST /stories/:id/file` | its author | `{text}` files an expected story, or 409 `already_filed` |
| `PUT /stories/:id/coauthors` | its author, or chief | `{names}` replaces its `coauthors` with up to three people on the staff |
| `GET /stories/:id` | writer | Its text, its headline and who has each task. An expected story has `expected_at`, and no text |
| `DELETE /stories/:id` | its author, or chief | Withdraws it |
| `GET /editors` | writer | The shifts and pace of each editor who has listed shifts |
| `PUT /editors/:name/shifts` | that editor, or chief | `{shifts: [{starts_at, ends_at}]}` replaces them all |
| `DELETE /editors/:name/pace` | that editor, or chief | Forgets the measured pace |
| `POST /next` | editor | The caller's task with its story, or 409 `off_shift`, `waiting_for_copy` or `nothing_fits` |
| `POST /stories/:id/:task/finish` | its holder | `{}` for `first_reading` and `second_reading`, and `{headline}` for `headline` |
| `POST /stories/:id/:task/release` | its holder, or chief | Puts the task back |
| `GET /plan` | writer | The pages to `let_slip`, all open `pages`, the `bookings` of editors to tasks, the `late_stories` and the `overdue_tasks` |

If a list of people or pages has a `next`, pass that as `?from=` for the rest.

### Co-authors

A story, expected or filed, shows its `coauthors` in the order given. Their names match as at login, and an empty list clears them. **A co-author is never given or booked one of its readings,** but may write its headline. They can't file, patch or withdraw it. A list that's refused changes nothing, and gets:
- 400 if it's missing, has more than three names, or names the author or someone twice
- 404 for an unknown name, and 409 `not_staff` for an outsider
- 409 `page_closed` once the page has closed
- 409 `is_reader` if it names someone who has or did one of the story's readings. If they haven't finished, they or the chief can release that task, and the list can be sent again

### The plan

In the plan, a page's `outlook` is `empty`, `on_time` (with `ready_at`), `ready` to close, `slipped` or `let_slip`. The `reason` to let one slip is `past_closing`, `nobody_in_time` (one of its tasks can't be done in time, whatever else is dropped, even with all its stories in now), `copy_too_late` (one can't, but each could with the stories in) or `no_room` (the plan couldn't fit it in). The middle two are judged as if every task that's held for another page were released, whether or not that page has slipped. Bookings and `on_time` allow for every held task, so to save a `no_room` page the chief may have to release some.

Time that the kept pages can't use goes to the others, as spare work. While a page is proposed with `no_room` or `copy_too_late`, nobody is given a task of it that would be due after it closes, since the chief may yet save it.

The plan leaves editors 15 seconds to ask for each task. A booking starts no sooner than that after the start of its shift, the editor's booking before it, the expected end of the task that they hold, and the moment when they last finished one. Those seconds aren't started over, so an editor who has been free for longer is booked from now. Nobody has to wait: an editor who asks sooner gets their task at once.

An expected story is booked by its `words`, from 15 seconds after it should arrive, and counts in its page's `awaiting`. Once its `expected_at` has passed, it's in `late_stories` as `{id, title, author, coauthors, page, expected_at}`, and is taken to arrive one minute from now. Among plans that keep as many pages, the plan prefers the one that keeps the fewest with a late story, even if it showed another before.

A task that still shows as held after its `due_at` is in `overdue_tasks` as `{story, title, page, task, editor, due_at}`, by `due_at` and then `editor`. That includes slipped pages, and holders whose shift has ended. The editor is taken to need one more minute, or the rest of their shift if that's less.

An editor who's booked for an expected story is given filed work meanwhile, if that leaves every kept page on time. Otherwise they get `waiting_for_copy` if the booking is in this shift, and should stay. Bookings can move earlier, as when a story is filed, so they should watch the plan or keep asking.

## What can cost a page

- **The search is limited,** so it can give up a page that would fit, even one with 20% to spare on a night with shared bylines. A second look at the plan can keep more pages than the first, and different ones.
- **The minute for a late story or an overdue task is a guess,** made again at every look, so its page can show as `on_time` until just before it's lost. A late story's page can still be kept in place of another, where that keeps more pages. Chase the writer and patch in their new time, or release the task, since nothing is released by itself.
- **An idle editor has no margin.** They're counted on from now, even if they never turn up, so any wait of theirs can lose a page.
- **Spare work can make its own page hopeless.** A task that's in time itself goes out even if its editor was needed for another of that page's tasks, and the page then goes from `no_room` to `nobody_in_time`. The chief can release the task to undo that.
- **One late finish can spoil a pace.** An editor who sends a brief's finish an hour late looks several times as slow. `DELETE /editors/:name/pace` forgets their measurements.
- **A released task can come back to the same editor,** if they ask again before someone else takes it.
- **Text without spaces is one word,** since a word is anything between spaces. So a story in Chinese gets far too little time.

## How sure it is

A rule that's *proved* holds for every input, as `stet prove` shows. One that's *checked* is tested by the running server at every change, which is refused if it breaks the rule. Everything else is *only tested*, by `stet test --scripts`. What's proved holds for every route, unless it's said of one function, one route or the plan.

**Who reads a story**
- It's proved that nobody has or did a reading of a story while they're its author or a co-author, and that no editor has or did both its readings. The plan is proved to book nobody a reading of their own story, or both readings of any.
- It's proved that a story's author is the person who filed it, so only its named author can file an expected story.

**Co-authors**
- It's proved that a story has at most three, who are all different, and that none is its author. That only its author or the chief changes them is both proved and checked.
- It's proved that a new story has none, which is only tested for one that the chief files or lists.
- The function that sets them is proved to take a list of up to three unless it has a repeat, the author or one of the story's readers, and to change nothing else. Finding those people by name, and that they're on the staff, is only tested.

**Closing a page, and keeping finished work**
- It's proved that no task of an expected story is held or done, and that every story on a closed page is filed and has all its tasks done. The function that closes a page is proved to close any open one whose work is done.
- It's proved and checked that a closed page is never changed or removed.
- It's proved and checked that, while a story is on its page, its finished tasks, headline, author and title never change. Once it's filed it stays so, with the same length.
- It's checked that a story's text never changes once it's filed. That filing saves the text is only tested.

**Shifts**
- It's proved that a task is given only if it's estimated to end within a saved shift that has begun. If the shifts are edited, it's kept only if it still fits, or its old shift had already ended. That it fits is also checked.
- It's proved that this estimate is the story's words, or one headline, at the editor's saved pace, rounded up to a second. Counting the words is only tested.

**Handing out tasks**
- It's proved and checked that an editor has one task at a time, and it's proved that only they can finish it.
- A story's functions are proved to let a task's holder finish it, and not to give it to someone else if it's done, or while it's held and its holder's shift is still running. A held task can be put back first, and who may do that is only tested.
- It's proved that `POST /next` never chooses a task that the story's rules then refuse to give. Nor does it choose one that would be due after its page closes, unless it has found that page to be slipped, `past_closing` or `nobody_in_time`. Finding that, and that the plan shows the same, is only tested.
- It's only tested which task an editor gets next, and that they get one if they can, without waiting out the 15 seconds. So are `waiting_for_copy`, and that work given meanwhile makes no kept page late.

**Paces**
- The function that finishes a task is proved to add its time to the editor's pace, which is their last ten measurements of that kind. The measurements stay as they were if the shift has ended, or if it's finished by its `due_at` and would slow the pace.
- It's also proved that finishing a task by its `due_at` never makes that editor's estimate longer, for any task or length of story.
- Finishing any task is proved to save that moment as their last finish. That other changes keep it is only tested.

**What the plan promises**
- It's proved that if the plan calls a page `on_time`, its `ready_at` is no later than its closing time. By then each of its tasks is done, or its holder is expected to have finished, or its booking has ended.
- It's proved that each booking is for an open task and an editor who may have it, takes as long as their pace says, and lies within one of their shifts, and that no task is booked to two editors.
- It's proved that a booking leaves its editor 15 seconds to ask, after the start of their shift, their booking before it, the expected end of the task that they hold, and their saved last finish. An expected story is booked no sooner than 15 seconds after its `expected_at`, or 75 seconds from now if it's late.
- That the plan keeps its word is only tested, on simulated nights where the estimates hold and editors take up to 15 seconds to ask. The pages that it keeps close on time, unless it finds a way to close more. Some of those nights start partway through, some have expected stories that come by their time and within their words, and some have stories of 80 to 900 words, with paces measured as they go. Nor is a page given up for nothing when editors finish early, offer more time or leave once their booked work is done.

**Which pages it gives up, and why**
- How many pages the plan keeps is only tested. It matches an exhaustive search on 499 of 500 small nights, and keeps one page fewer on the other. With half of the stories expected, or with shared bylines, it matches on 200 of 200. With late stories it does too, and also keeps the fewest pages that have one.
- The rest of what the chief is shown is only tested: the other outlooks, the reasons, `awaiting`, `late_stories`, `overdue_tasks`, people's names, and that bookings and `ready_at` are no later than they need be. The tests carry schedules out on nights with held, overdue and lapsed tasks and an earlier plan. On those nights, a page is `nobody_in_time` or `copy_too_late` just if it still is once every other page's tasks are released.

**Who may do what**
- It's checked that only the chief decides about pages, lists an expected story or changes another editor's shifts or pace, except that an old chief's shifts and pace go with their role.
- It's only tested who may call each route, and that someone who isn't on the staff can't tell that a story was filed. package.stet keeps the callers that name no role, such as `SignedIn`, to the routes for accounts, but only the tests would notice a route that asks for too low a role.
- It's only tested that the account in `CHIEF_NAME` becomes the only chief, and which passwords and sessions open an account after a promotion or a new password.

**Crashes and size**
- The limits on open pages and editors are checked. Recovery from crashes is only tested.
- So is the largest night, which takes up to 200 ms to plan, with or without expected stories and co-authors. `GET /plan` plans twice when it has a new plan to save, and so does a `POST /next` that says `waiting_for_copy`.

**Where the proofs stop**
- They're about what's saved and planned. Reading a request and writing its reply are only tested.
- They take the store's word that rows read back as they were saved.
- Those about who filed a story or changes its co-authors, saved shifts, one task each, who finishes a task and the plan start from valid data, in which each story's id leads to it and nobody has two tasks. A new server's data is proved to be valid, and to stay so. Nothing checks data that an earlier version saved.
- They don't say that a request is answered. That the search never books a task twice is checked on every call, and would end in a 500.
- They'd allow a plan that let every page slip or left one out, and a desk that handed out nothing.
