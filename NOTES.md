# Notes

## Open questions about the spec
- **Should spare work that's in time also be held back, if it would make its page hopeless?** Rule 14 only bars a task that's late itself. Say that Front is `no_room`, closes in 17 minutes, and has 600 words by Wes and 300 by Ann. Di is given a 12-minute reading of Wes's story, and then has no time for Ann's, which only she and Bo may read. Front becomes `nobody_in_time` until her task is released. Such work goes out in the usual order.

## Rules that must always hold
1. Nobody reads their own story, or is booked to, whether they're its author or a co-author, and whether it's expected or filed, even after a promotion or a new password.
2. A story's two readings go to different editors, also after a promotion or a new password.
3. A page closes only when all its stories' tasks are done, and it never changes after that.
4. No editor is given a task that's estimated to run past the end of their shift.
5. An editor has one task at a time, and finished work is never undone or handed out again.
6. If the plan says that a page will be on time, its work really fits the shifts. While the estimates hold, stories come by their time and within their words, each editor asks no later than their booking starts, and nothing else changes, it's only given up so that more pages can close.
7. Only the newspaper's staff see its stories, and only the chief decides about pages.
8. After a start with a good password, `CHIEF_NAME` is the only chief. A promoted account opens only to `CHIEF_PASSWORD`.
9. The plan leaves an editor 15 seconds to ask for each task, as README.md counts them, but nobody is made to wait.
10. No task of a story is handed out before its author files it, and its page can't close while it's expected.
11. A story has at most three co-authors. They're all different people, and none is its author.
12. Only a story's author or the chief changes its co-authors.
13. A page is never called `nobody_in_time` or `copy_too_late` just because editors hold work for other pages.
14. Nobody is given a task that would be due after its page closes, while that page is proposed with `no_room` or `copy_too_late`.
15. Finishing a task by its `due_at` never makes that editor's estimates longer.

## Other rules
- A server is one newspaper. Its one chief is named in its settings, and can also write and edit.
- Anyone can sign up under any free name, even an email address, and nothing checks whose it is. The chief has to ask before giving it a role.
- The chief can replace anyone else's password, and so could log in as them. Nothing else of theirs changes but their sessions.
- A story's tasks have no order, so its two readings and its headline can be done at the same time.
- An author or a co-author may headline their own story.
- Someone who has or did one of a story's readings can't join its byline. If they only have it, even past the end of their shift, they can once that task is put back. Someone who's taken off a byline may read the story.
- A byline is taken even if it leaves too few editors to read the story. The plan then proposes to let its page slip.
- A list of co-authors is refused in this order: 404 for the story, 403, 409 `page_closed`, 400 for a missing or long list, 404 or 409 `not_staff` for the first name that isn't on the staff, 400 for a repeat or the author, and 409 `is_reader`. An outsider gets 403 even for an unknown story.
- A co-author who's let go stays on the byline, but a new list can't name them.
- Pages count the same, and the plan keeps as many as its limited search finds room for. To save the front page, the chief lets another page slip.
- Among plans that keep as many pages, the search prefers the one with the fewest that have a late story, even if another was shown before. That can also cost a page whose own stories are in. A page that gave way doesn't get its place back just because its story is then filed.
- No time is needed after a task, so it may end exactly at a closing time or a shift's end. Estimates, `due_at` and paces don't include the 15 seconds.
- The plan only knows of stories that are filed or expected. It books an expected one no sooner than 15 seconds after it should arrive, and the time before that can go to any page.
- An expected story isn't late at its `expected_at`, only after it. Late stories are listed even if their page has slipped.
- An editor who's waiting for copy is given filed work if their own bookings could follow it, in the same order, and all be on time. None is moved to someone else to make room.
- Patching or filing a story is refused with 404, 403, 409 `already_filed` and 400, in that order. A patch may be empty.
- An expected story stays if its author is let go, until the chief withdraws it or takes them on again.
- A plan is saved before it's shown, and the next one starts from it. So on a full disk, `GET /plan` fails with 507 once the plan has changed. So does a `POST /next` that would have said `waiting_for_copy`.
- A proposal changes nothing until the chief acts on it, but editors work on the kept pages first. Time that those can't use goes to the other pages by closing time, with the slipped ones last. A task may be due after its page closes only if that page has slipped, or is `past_closing` or `nobody_in_time`.
- An editor who asks may get a task that the plan had for someone else, if its page is earlier than their own and nothing becomes late.
- A word is anything between spaces, and a title or a headline is any text that isn't blank.
- Editors don't change a story's text here, so a new draft is withdrawn and filed again, and its tasks start over.
- A pace is the total of an editor's last ten readings, or headlines, each timed from hand-out to finish. A newcomer starts with one made-up measurement of each: 500 words in 10 minutes, and a headline in 3.
- A task that's finished by its `due_at` isn't measured if that would slow the pace at all, even by pushing out the oldest measurement. It's still their last finish.
- An editor who's overdue is planned as needing one more minute, or the rest of their shift if that's less.
- A task isn't overdue at its `due_at`, only after it. Overdue tasks with the same `due_at` go by their editors' names as spelled, with capitals first.
- Once its holder's shift ends, a task can go to anyone. Until it does, or they're given another, it shows as theirs and they may finish it, but that doesn't count toward their pace.
- A task is put back if its holder's new shifts leave no time for it. Someone who stops being an editor also loses their shifts and pace, and the time of their last finish.
- An editor's shifts can't touch or overlap, and a task is never split between two.
- The chief closes pages, since a story that nobody listed may still be on its way. A page can be closed late, or with no stories. Closed pages are kept for good.
- The limits are 64 open pages, 30 stories on a page, 100,000 bytes in a story, 50,000 words in an expected one, 200 characters in a page's name, a title or a headline, 100 editors, and 12 shifts for each.
