# Notes

## Rules that must always hold
1. Nobody reads a story that they wrote or co-wrote, and its two readings go to different editors. That goes for the plan's bookings too, and still holds after a promotion or a new password.
2. A story has at most three co-authors, who are all different, and none is its author. Only its author or the chief changes them.
3. No task of a story is handed out before its author files it. A page closes only when all its stories are filed and their tasks are done, and it never changes after that.
4. No editor is given a task that's estimated to run past the end of their shift.
5. An editor has one task at a time, and finished work is never undone or handed out again.
6. If the plan says that a page will be on time, its work really fits the shifts. The plan leaves an editor 15 seconds to ask for each task, as README.md counts them, but nobody is made to wait.
7. A page that's on time is only given up so that more pages can close, as long as the estimates hold, stories come by their time and within their words, each editor asks no later than their booking starts, and nothing else changes.
8. A page is never called `nobody_in_time` or `copy_too_late` just because editors hold work for other pages.
9. Nobody is given a task that would be due after its page closes, unless that page has slipped, or is `past_closing` or `nobody_in_time`.
10. Finishing a task by its `due_at` never makes that editor's estimates longer. It isn't measured if that would slow their pace at all, even by pushing out the oldest measurement, but it's still their last finish.
11. Only the newspaper's staff see its stories, and only the chief decides about pages.
12. After a start with a good password, `CHIEF_NAME` is the only chief. A promoted account opens only to `CHIEF_PASSWORD`.

## Other rules

### People
- A server is one newspaper. Anyone can sign up under any free name, even an email address or one that looks like an editor's, and nothing checks whose it is. The chief has to ask before giving it a role.
- The chief could log in as anyone else, by replacing their password.
- Someone who stops being an editor loses their task, shifts and pace, and the time of their last finish.
- Someone who's let go stays on their bylines. Their expected story stays too, until the chief withdraws it or takes them on again.

### Pages and stories
- The chief closes pages, since a story that nobody listed may still be on its way. A page can be closed late, or with no stories. Closed pages are kept for good, and are listed 64 at a time, with the latest closing time first.
- A story's tasks have no order, so its two readings and its headline can be done at the same time. Its author may write the headline.
- Editors don't change a story's text here, so a new draft is withdrawn and filed again, and its tasks start over.
- A byline is taken even if it leaves too few editors to read the story, and someone who's taken off it may read the story.
- Patching or filing a story is refused with 404, 403, 409 `already_filed` and 400, in that order. A patch may be empty.
- A list of co-authors is refused in this order: 404 for the story, 403, 409 `page_closed`, 400 for a missing or long list, 404 or 409 `not_staff` for the first name that isn't on the staff, 400 for a repeat or the author, and 409 `is_reader`. An outsider gets 403 even for an unknown story.
- The limits are 64 open pages, 30 stories on a page, 100,000 bytes in a story, 50,000 words in an expected one, 100 editors, and 12 shifts for each. A page's name, a title or a headline is any text of up to 200 characters that isn't blank.

### Shifts, tasks and paces
- An editor's shifts can't touch or overlap, and a task is never split between two. It's put back if its holder's new shifts leave no time for it.
- No time is needed after a task, so it may end exactly at a closing time or a shift's end. Estimates, `due_at` and paces don't include the 15 seconds to ask.
- Once its holder's shift ends, a task can go to anyone. Until it does, or they're given another, it shows as theirs and keeps them off the byline if it's a reading. They may still finish it, but that doesn't count toward their pace.
- A pace is the total of an editor's last ten readings, or headlines, each timed from hand-out to finish. A newcomer starts with one made-up measurement of each: 500 words in 10 minutes, and a headline in 3.

### The plan
- Pages count the same, and the plan only knows of stories that are filed or expected. The time before an expected one arrives can go to any page.
- A proposal changes nothing until the chief acts on it, but editors work on the kept pages first. Spare work goes to the other pages by closing time, with the slipped ones last.
- An editor who asks may get a task that the plan had for someone else, if its page is earlier than their own and nothing becomes late.
- An editor who's waiting for copy is given filed work only if their own bookings could follow it in the same order. None is moved to someone else to make room.
- Keeping fewer pages with a late story can also cost a page whose own stories are in. A page that gave way doesn't get its place back just because its story is then filed.
- Late stories are listed by `expected_at` and then by id, even if their page has slipped. Overdue tasks with the same `due_at` go by their editors' names as spelled, with capitals first.
- A plan is saved before it's shown, and the next one starts from it. So on a full disk, `GET /plan` fails with 507 once the plan has changed. So does a `POST /next` that would have said `waiting_for_copy`.
