import ./made_up { add_expected, add_page, minute, with_editors }

test "a job goes ahead of those for later pages, unless that would make one of them late" {
  for closes_at in [minute(25) - 1s, minute(25)] {
    var state = with_editors(["ann", "bo"])
    add_page(edit state, "front", minute(13), [("wes", 1000)])
    add_page(edit state, "back", closes_at, [("wes", 1000)])
    night = Night(state, minute(0))

    // The score gives each job to the first editor who can have it, and Ann has the later headline.
    var timetable = Timetable(night)
    expect timetable.add_page(night, 1, it => it.slot)
    expect timetable.add_page(night, 0, it => it.slot)

    headlines = timetable.bookings(night).filter(it => night.jobs[it.job].task is :headline)
    expect headlines[0].ends_at == minute(12) + 30s
    expect headlines[0].slot == if closes_at == minute(25) { 0 } else { 1 }
  }
}

test "a job fills the wait for copy, whichever page is booked first" {
  var state = with_editors(["ann", "bo"])
  add_page(edit state, "front", minute(100), [])
  add_expected(edit state, "front", "wes", 1000, minute(30))
  add_page(edit state, "back", minute(200), [("wes", 1000)])
  night = Night(state, minute(0))

  var timetable = Timetable(night)
  for page in each<[Size; 2]>([0, 1], [1, 0]) {
    expect timetable.add_page(night, page, it => it.slot)
  }

  anns = timetable.bookings(night).filter(it => it.slot == 0)
  expect anns.map(it => it.starts_at)
    == [minute(0) + 15s, minute(10) + 30s, minute(30) + 15s, minute(40) + 30s]
}
