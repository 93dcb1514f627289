# Notes

## Open questions about the spec
- **Do a story's tasks have an order?** The spec gives none, so its two readings and its headline can be done in any order, or at the same time.
- **May a writer headline their own story?** The spec only forbids reading it, so they may.
- **Are some pages worth more than others?** Here each counts the same, and the plan keeps as many as it can. To save the front page, the chief lets another page slip, and the plan is made again.
- **Who closes a page?** The chief does, since the service can't tell whether another story is on its way.

## Rules that must always hold
1. Nobody reads their own story.
2. A story's two readings go to different editors.
3. A page closes only when all its stories' tasks are done, and it never changes after that.
4. No editor is given a task that's estimated to run past the end of their shift.
5. An editor has one task at a time, and finished work is never undone or handed out again.
6. If the plan says that a page will be on time, its work really fits the shifts, and handing out a task doesn't cost that page its place.
7. Only the newspaper's staff see its stories, and only the chief decides about pages.
