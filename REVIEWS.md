# Reviews

## 2027-01-07, at 43fff2d
One small bug was found. Everything below was seen in the built server, over HTTP. Editors have a newcomer's pace and are on shift throughout, unless it says otherwise.

### Bug
**A page that can be saved is called hopeless, while its editors hold work for a page that has slipped.**
- **Input:** Ann and Bo are the only editors. Arts has one story of 2,000 words, and the chief lets it slip. Both call `POST /next`, and get its 40-minute readings as spare work. The chief lists Front, closing in 30 minutes, and Wes files 300 words to it. Then `GET /plan`.
- **Right answer:** Front is `let_slip`, but not for `nobody_in_time`. README.md keeps that for a task that "can't be done in time, whatever else is dropped", and dropping Arts's work saves Front. Of the four reasons, `no_room` is the one that's true.
- **What it did:** it gave `nobody_in_time`, which tells the chief that nothing can be done. Front became `on_time` as soon as the two readings were released, or the Arts story was withdrawn.

### For the owner to decide
README.md or NOTES.md allows each of these, but they can hurt. The worst is first.
1. **A late story can cost another page too.** There are three editors. Page A closes in 600 seconds, and its 200-word story is ten minutes late. Page B closes in 615, and its 450 words are filed. Alone, B is `on_time`. With A, the plan lets B slip, and two editors get `waiting_for_copy` for nearly five minutes. B is past saving after 75 seconds, the story never comes, and both pages are lost. Should filed work win a tie with a story that's already late?
2. **With shared bylines, the search can give up a page that has 19 minutes to spare.** Ann, Bo, Cy, Di and Ed edit. The only page closes in 150 minutes. It has six stories of 1,500 words by Wes, and six of 1,000 by Cy with Di and Ed. The plan says `no_room`. Make Ann and Bo co-authors of Wes's six, which only takes choices away, and it's `on_time`, ready in 131 minutes. On nights of six editors and ten pages, built so that every page fits, with bylines and half of the copy out, it named a page to slip on 11 of 20 with 5% to spare, 6 of 20 with 10%, and 1 of 20 with 20%. With neither, it named none.
3. **A co-writer can read the story before the byline is set, and then can't be credited.** A story can't be filed with its co-authors. If Ann asks for work in between and finishes a reading, Wes and the chief both get 409 `is_reader` for `["ann"]`. This is the open question in NOTES.md. Someone who's taken off a byline is also given its reading at once.
4. **Finishing early can lose a page.** Ann's oldest measurement is a long, quick reading, and her other nine are slow briefs. She finishes an 8-second task in 6, the old measurement drops out, and her estimates double. Front goes from `on_time` to `nobody_in_time`.
5. **Idle editors have no margin.** With three of them, a page with 500 words that closes in 603 seconds is `on_time`, and five seconds later it's lost.
6. **Text without spaces is one word.** A story of 4,500 Chinese characters got a 2-second reading, from an editor with a minute of shift left.
7. **A stranger can take a name that looks like an editor's,** such as `аnn` with a Cyrillic first letter. They're an outsider unless the chief gives that account a role.

### Tried, with nothing found
- Names with spaces, accents, other scripts, `%`, `?` or `@`, at login, in paths and in bylines. Malformed bodies and the order of refusals, for each role. A repeated idempotency key.
- About 57,000 random requests from eight callers at once, as shifts ran out and roles, bylines and stories changed. There was no 500, nobody read their own story or held two tasks, and all was the same after `kill -9`.
- A new password, handing on the chief's role, data behind a link, and paging through 200 closed pages with tied times. A second server on the same data, and a journal that's cut short, are both refused at the start.
- Six nights of 64 full pages, with 2 to 100 editors and up to all of the copy out. The slowest request took 0.55 seconds.

A full disk, and data saved by an earlier version, weren't tried.

## 2027-01-07, second review, at 2ba8f40
This one looked where the first didn't: upgrades, a disk that fills, the chief acting on a proposal, and whole nights with measured paces. Two bugs were found, and both were seen in the built server, over HTTP. Whatever needed hours to pass ran on a simulated clock, in tests that aren't committed. Editors start with a newcomer's pace and are on shift throughout.

### Bugs
**1. Spare work can make a page hopeless before the chief has decided about it.**
- **Input:** Ann, Bo and Di edit. Ann and Bo each finish a 500-word reading at once, so they take 10 minutes for 1,000 words, and Di takes 20. Arts closes in 16 minutes and Front in 17, and each has 1,000 words by Wes. The plan keeps Arts, and proposes Front with `no_room`. Di asks for work, finishes Arts's headline, and asks again. The chief wants Front, and sends `{"slipped": true}` for Arts. Then `GET /plan`.
- **Right answer:** Front is `on_time`, as it is if Di doesn't ask the second time. NOTES.md says "To save the front page, the chief lets another page slip", and that a proposal changes nothing until the chief acts on it, except that the kept pages go first. Ann and Bo are both free, and can finish Front with over six minutes to spare.
- **What it did:** it gave Di a reading of Front that was due three minutes after Front closes, and Front went from `no_room` to `nobody_in_time`. It stayed so once Arts had slipped, so the plan kept neither page and booked nobody. Releasing Di's reading made Front `on_time`, but the plan doesn't show that task. The first review's bug gives the same reason, but there the held work is for another page, which the chief has already given up.

**2. Tasks that take just their estimate can cost a page that was promised.** The error is a few seconds, so it only hurts a page with no more than that to spare.
- **Input:** Ann and Bo each hold a reading of a 6-word story, estimated at 8 seconds. Front has 2,000 words by Cy, who takes its headline. It closes one second after its `ready_at`, and is `on_time`. Ann and Bo finish a tenth of a second before their `due_at`, and ask again just before their bookings start.
- **Right answer:** Front stays `on_time`, by rule 6 in NOTES.md, since nobody ran over or asked late. It does stay so if the first story has 5 words. README.md's exception for an early finish doesn't apply, as no measurement dropped out.
- **What it did:** their paces went from 1,200 to 1,202 seconds for 1,000 words, and Front became `nobody_in_time`. Its readings were then handed out, due after it closes.
- **How often:** 400 simulated nights had six editors, twelve pages and stories of 80 to 900 words, half of them with bylines and copy out. Every task took exactly its estimate, and editors asked after 15 seconds and as their bookings started. On 10 nights, a look at the plan gave up a page without keeping more. On 5, a page of the first plan never closed on time, and no more pages did than it had promised. With the paces held still, that happened on none. The project's own nights use round word counts, or hold the paces still.

### For the owner to decide
The documents allow each of these, but they can hurt. The worst is first.
1. **An editor who walks off with a task loses its page, with a minute's warning.** Ann takes Front's 10-minute reading at 09:00, and never comes back. Bo and Cy do the rest by 09:10. Front closes at 10:00, and is still `on_time` at 09:58:50, while Cy keeps getting `nothing_fits`. Nothing in the plan says that a task is overdue, and README.md only warns of this guess for late stories. An editor who never turns up is counted on in the same way, until the last moment that their booking could start. Should the plan list such editors, as it does `late_stories`?
2. **One finish that's sent late spoils a pace.** Ann finishes a 20-word brief an hour after she got it. Her pace goes from 20 to 135 minutes for 1,000 words, and Front, with 600 words and an hour left, goes from `on_time` to `nobody_in_time`. `DELETE /editors/:name/pace` is there for this, but the plan doesn't point to her pace.
3. **An editor can't pass on a task.** Ann releases a reading and asks again, and gets the same one each time, though Bo is on shift and another page has work.
4. **Looking twice can change the proposal.** On 1 of 16 overloaded nights, a second `GET /plan`, with nothing changed, named 11 pages in place of 12, and one of them had just been `on_time`. A chief who acts on the first look gives up a page more than they need to.

### Tried, with nothing found
- Data from four earlier versions, back to the first, with closed pages, held tasks and a saved plan, after both a clean stop and `kill -9`. Everything read back the same, and old sessions, idempotency keys and held tasks still worked. Each old version refuses to start on the upgraded data, and leaves it whole.
- A disk that fills, by a limit on the server's file size. Stories that didn't fit got 507, it recovered without a restart, and just the acknowledged ones were there after `kill -9`.
- Misspelled, repeated and null fields, form bodies, odd times and cursors, the 65th page and the 101st editor. A task's reply isn't replayed to someone who has been let go. A clock that's set back five minutes with tasks in hand.
- Two nights of 64 full pages and 100 editors with measured paces, one of them overloaded, each with and without copy out. The slowest plan took 0.36 seconds. With 30 callers planning at once, all got 200, the slowest in 5 seconds.
