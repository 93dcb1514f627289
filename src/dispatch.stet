// Chooses the job for an editor who's asking for one.
import ./night { Night }
import ./timetable { Timetable }

// Returns none if there's no filed work that they have time for.
pub fn choose_job(night: Night, timetable: Timetable, editor_id: Str) -> Size? {
  claim if timetable.is_sound(night) and result is some(job) {
    any slot in night.slots {
      night.editor_ids.get(slot.editor) == editor_id
        and slot.starts_at == night.now
        and night.can_start(job, slot)
    }
  }

  slot = try current_slot(night, editor_id)
  kept_job(night, timetable, slot) else spare_job(night, timetable, slot)
}

// Whether the editor is booked for an expected story in the shift that they're on.
pub fn is_booked_for_copy(night: Night, timetable: Timetable, editor_id: Str) -> Bool {
  slot = current_slot(night, editor_id) else return false
  timetable.jobs_in(slot).any(job => not night.jobs[job].is_filed())
}

fn current_slot(night: Night, editor_id: Str) -> Size? {
  night.slots.find_where(slot => {
    night.editor_ids[slot.editor] == editor_id and slot.starts_at == night.now
  })
}

// The timetable counts on editors who may never turn up. So one who's here takes over a job from an
// earlier page than their own, as long as that makes nothing late. If their own is waiting for
// copy, the job may be from any page.
fn kept_job(night: Night, timetable: Timetable, slot: Size) -> Size? {
  claim if timetable.is_sound(night) and result is some(job) {
    night.slots.get(slot) is some(free) and night.can_start(job, free)
  }

  own = timetable.first_job(slot)
  for page in timetable.pages.sorted() {
    if own is some(job) and night.jobs[job].page == page and night.jobs[job].is_filed() {
      return job
    }

    for job in night.pages[page].jobs {
      if timetable.can_go_first(night, job, slot) { return job }
    }
  }

  none
}

// Time that the kept pages can't use goes to the others, one page at a time. Those that the chief
// has let slip come last.
fn spare_job(night: Night, timetable: Timetable, slot: Size) -> Size? {
  claim if result is some(job) {
    night.slots.get(slot) is some(it) and night.can_start(job, it)
  }

  for page in night.pages.sorted_by(page => page.has_slipped) {
    for job in page.jobs {
      if timetable.slot_of[job] is none and timetable.can_go_first(night, job, slot) { return job }
    }
  }

  none
}
