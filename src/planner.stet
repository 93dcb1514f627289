// Chooses the pages to keep, and makes a timetable for them.
import ./night { Night }
import ./timetable { Opening, Timetable }

pub fn make_timetable(night: Night) -> Timetable {
  var timetable = Timetable(night)
  for page in contenders(night) { _ = timetable.add_page(night, page, soonest_done) }

  timetable
}

// The pages that need an editor's time and might be kept, the first to close first.
fn contenders(night: Night) -> List<Size> {
  List.filled_by<Size>(night.pages.size, position => position).filter(position => {
    page = night.pages[position]
    not page.has_slipped and not page.jobs.is_empty() and night.obstacle(page) is none
  })
}

fn soonest_done(opening: Opening) -> Int { opening.ends_at.micros() }
