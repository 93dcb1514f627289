// Chooses the job for an editor who's asking for one.
import ./night { Night }
import ./timetable { Timetable }

// Returns none if there's nothing that they can do before their shift ends.
pub fn choose_job(night: Night, timetable: Timetable, editor_id: Str) -> Size? {
  claim if timetable.is_sound(night) and result is some(job) {
    any slot in night.slots {
      night.editor_ids.get(slot.editor) == editor_id
        and slot.starts_at == night.now
        and night.can_start(job, slot)
    }
  }

  slot = try night.slots.find_where(slot => {
    night.editor_ids[slot.editor] == editor_id and slot.starts_at == night.now
  })

  kept_job(night, timetable, slot) else spare_job(night, timetable, slot)
}

// The timetable counts on editors who may never turn up. So one who's here takes over a job from an
// earlier page than their own, as long as that makes nothing late.
fn kept_job(night: Night, timetable: Timetable, slot: Size) -> Size? {
  claim if timetable.is_sound(night) and result is some(job) {
    night.slots.get(slot) is some(free) and night.can_start(job, free)
  }

  own = timetable.first_job(slot)
  for page in timetable.pages.sorted() {
    if own is some(job) and night.jobs[job].page == page { return job }
    for job in night.pages[page].jobs {
      if timetable.opening(night, job, slot) is not none { return job }
    }
  }

  none
}

// Time that the kept pages can't use goes to the others, one page at a time. Those that the chief
// has let slip come last.
fn spare_job(night: Night, timetable: Timetable, slot: Size) -> Size? {
  claim if result is some(job) {
    night.slots.get(slot) is some(it) and night.can_start(job, it)
  }

  free = night.slots[slot]
  for page in night.pages.sorted_by(page => page.has_slipped) {
    for job in page.jobs {
      cost = night.jobs[job].costs[free.editor] else continue
      if timetable.slot_of[job] is none and free.starts_at + cost <= free.ends_at { return job }
    }
  }

  none
}
