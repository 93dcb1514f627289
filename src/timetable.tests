import ./made_up { add_editor, add_page, minute }
import ./state { State }

test "a job goes ahead of those for later pages, unless that would make one of them late" {
  for closes in [23, 24] {
    var state = State {}
    for id in ["ann", "bo"] { add_editor(edit state, id, 1, [(0, 600)]) }
    add_page(edit state, "front", 12, [("wes", 1000)])
    add_page(edit state, "back", closes, [("wes", 1000)])
    night = Night(state, minute(0))

    // The score gives each job to the first editor who can have it, and Ann has the later headline.
    var timetable = Timetable(night)
    expect timetable.add_page(night, 1, it => it.slot)
    expect timetable.add_page(night, 0, it => it.slot)

    headlines = timetable.bookings(night).filter(it => night.jobs[it.job].task is :headline)
    expect headlines[0].ends_at == minute(12)
    expect headlines[0].slot == if closes == 24 { 0 } else { 1 }
  }
}
