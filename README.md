# Copy Desk Before Deadline

An HTTP service that feeds stories to a student newspaper's editors so that whole pages close on time, and names the pages to give up early.

The chief lists pages, writers file stories, and editors list their shifts and ask for their next task. The service estimates each task from its word count and the editor's measured pace, and plans to finish as many pages as it can. NOTES.md has the rules, and the choices made where the spec is silent.

## Run it

    stet build
    CHIEF_NAME=chief CHIEF_PASSWORD='a long password' tmp/main

It listens on `HOST` and `PORT` (127.0.0.1:8080), and keeps its data in the folder `DATA` (data/). In another terminal:

```sh
api() { curl -s -X "$2" "127.0.0.1:8080$3" -H "Authorization: Bearer $1" ${4:+--json "$4"}; echo; }
field() { python3 -c "import json, sys; print(json.load(sys.stdin)$1)"; }
in_minutes() { python3 -c "import time; print(time.strftime('%FT%TZ', time.gmtime(time.time() + 60 * $1)))"; }

chief=$(api - POST /login '{"name":"chief","password":"a long password"}' | field '["token"]')
for name in ann bo; do
  editor=$(api - POST /join '{"name":"'$name'","password":"another password"}' | field '["token"]')
  api $chief PUT /people/$name/role '{"role":"editor"}'
  api $editor PUT /editors/$name/shifts '{"shifts":[{"starts_at":"'$(in_minutes 0)'","ends_at":"'$(in_minutes 90)'"}]}'
done

page=$(api $chief POST /pages '{"name":"Front","closes_at":"'$(in_minutes 60)'"}' | field '["id"]')
story=$(api $chief POST /pages/$page/stories '{"title":"Dean","text":"The dean resigned on Monday."}' | field '["id"]')
api $chief GET /plan

task=$(api $editor POST /next | field '["task"]')
api $editor POST /stories/$story/$task/finish '{}'
```

## Routes

Bodies are JSON, times are RFC 3339, and a failure is `{"error": code, "message": …}`. The roles are `outsider`, `writer`, `editor` and `chief`, and each can do what those before it can.

| Route | Who | What |
|-|-|-|
| `POST /join`, `/login` | anyone | `{name, password}` returns a `token`, which `POST /logout` ends. A newcomer is an outsider |
| `GET /people` | writer | Everyone's name and role |
| `PUT /people/:name/role` | chief | `{role}` |
| `POST /pages` | chief | `{name, closes_at}` |
| `GET /pages`, `/pages/:id` | writer | Open pages and their stories, or closed ones with `?closed=true` |
| `PATCH /pages/:id` | chief | Any of `{name, closes_at, slipped}`. `{"slipped": true}` gives a page up |
| `POST /pages/:id/close` | chief | Closes it, or fails with 409 `unfinished` |
| `DELETE /pages/:id` | chief | Deletes an open page that has no stories |
| `POST /pages/:id/stories` | writer | `{title, text}` |
| `GET /stories/:id` | writer | Its text, its headline and who has each task |
| `DELETE /stories/:id` | its author, or chief | Withdraws it |
| `GET /editors` | writer | The shifts and pace of each editor who has listed shifts |
| `PUT /editors/:name/shifts` | that editor, or chief | `{shifts: [{starts_at, ends_at}]}` replaces them all |
| `DELETE /editors/:name/pace` | that editor, or chief | Forgets the measured pace |
| `POST /next` | editor | The caller's task with its story, or 409 `off_shift` or `nothing_fits` |
| `POST /stories/:id/:task/finish` | its holder | `{}` for `first_reading` and `second_reading`, and `{headline}` for `headline` |
| `POST /stories/:id/:task/release` | its holder, or chief | Puts the task back |
| `GET /plan` | writer | The pages to `let_slip`, all open `pages`, and the `bookings` of editors to tasks |

If a list of people or pages has a `next`, pass that as `?from=` for the rest.

In the plan, a page's `outlook` is `empty`, `on_time` (with `ready_at`), `ready` to close, `slipped` or `let_slip`. The `reason` to let one slip is `past_closing`, `nobody_in_time` (one of its tasks can't be done in time, whatever else is dropped) or `no_room` (the plan couldn't fit it in).

## How sure it is

**Proved**
- No story has a reading held or done by its author, or both readings by one editor.
- Every task on a closed page is done, and no route changes or removes a closed page.
- A task is given only if the editor's estimate ends within a shift that has begun, and never if it's done or its holder's shift is still running. Working out the estimate is only tested.
- Only a task's holder can finish it.

**Checked at every change,** which is refused otherwise: a task fits its editor's saved shifts, even as they're edited; an editor has one task at a time; finished work stays done; and only the chief decides about pages or speaks for another editor.

**Only tested:** the plan, the choice of the next task, paces, who may call each route, and recovery from crashes. The plan comes from a limited search, so it can keep fewer pages than is possible. It matches an exhaustive search on 500 small nights, and on simulated nights where the estimates hold, the pages it keeps close on time unless it finds a way to close more. The largest night takes about 100 ms to plan.
