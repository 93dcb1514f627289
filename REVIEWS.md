# Reviews

## 2027-01-07, at 43fff2d
One small bug was found. Everything below was seen in the built server, over HTTP. Editors have a newcomer's pace and are on shift throughout, unless it says otherwise.

### Bug
**A page that can be saved is called hopeless, while its editors hold work for a page that has slipped.**
- **Input:** Ann and Bo are the only editors. Arts has one story of 2,000 words, and the chief lets it slip. Both call `POST /next`, and get its 40-minute readings as spare work. The chief lists Front, closing in 30 minutes, and Wes files 300 words to it. Then `GET /plan`.
- **Right answer:** Front is `let_slip`, but not for `nobody_in_time`. README.md keeps that for a task that "can't be done in time, whatever else is dropped", and dropping Arts's work saves Front. Of the four reasons, `no_room` is the one that's true.
- **What it did:** it gave `nobody_in_time`, which tells the chief that nothing can be done. Front became `on_time` as soon as the two readings were released, or the Arts story was withdrawn.

### For the owner to decide
README.md or NOTES.md allows each of these, but they can hurt. The worst is first.
1. **A late story can cost another page too.** There are three editors. Page A closes in 600 seconds, and its 200-word story is ten minutes late. Page B closes in 615, and its 450 words are filed. Alone, B is `on_time`. With A, the plan lets B slip, and two editors get `waiting_for_copy` for nearly five minutes. B is past saving after 75 seconds, the story never comes, and both pages are lost. Should filed work win a tie with a story that's already late?
2. **With shared bylines, the search can give up a page that has 19 minutes to spare.** Ann, Bo, Cy, Di and Ed edit. The only page closes in 150 minutes. It has six stories of 1,500 words by Wes, and six of 1,000 by Cy with Di and Ed. The plan says `no_room`. Make Ann and Bo co-authors of Wes's six, which only takes choices away, and it's `on_time`, ready in 131 minutes. On nights of six editors and ten pages, built so that every page fits, with bylines and half of the copy out, it named a page to slip on 11 of 20 with 5% to spare, 6 of 20 with 10%, and 1 of 20 with 20%. With neither, it named none.
3. **A co-writer can read the story before the byline is set, and then can't be credited.** A story can't be filed with its co-authors. If Ann asks for work in between and finishes a reading, Wes and the chief both get 409 `is_reader` for `["ann"]`. This is the open question in NOTES.md. Someone who's taken off a byline is also given its reading at once.
4. **Finishing early can lose a page.** Ann's oldest measurement is a long, quick reading, and her other nine are slow briefs. She finishes an 8-second task in 6, the old measurement drops out, and her estimates double. Front goes from `on_time` to `nobody_in_time`.
5. **Idle editors have no margin.** With three of them, a page with 500 words that closes in 603 seconds is `on_time`, and five seconds later it's lost.
6. **Text without spaces is one word.** A story of 4,500 Chinese characters got a 2-second reading, from an editor with a minute of shift left.
7. **A stranger can take a name that looks like an editor's,** such as `аnn` with a Cyrillic first letter. They're an outsider unless the chief gives that account a role.

### Tried, with nothing found
- Names with spaces, accents, other scripts, `%`, `?` or `@`, at login, in paths and in bylines. Malformed bodies and the order of refusals, for each role. A repeated idempotency key.
- About 57,000 random requests from eight callers at once, as shifts ran out and roles, bylines and stories changed. There was no 500, nobody read their own story or held two tasks, and all was the same after `kill -9`.
- A new password, handing on the chief's role, data behind a link, and paging through 200 closed pages with tied times. A second server on the same data, and a journal that's cut short, are both refused at the start.
- Six nights of 64 full pages, with 2 to 100 editors and up to all of the copy out. The slowest request took 0.55 seconds.

A full disk, and data saved by an earlier version, weren't tried.
