// The plan is made afresh whenever it's needed, starting from the last one that was saved. Many
// plans are equally good, so without that the pages to let slip would keep changing.
//
// From the saved State to what the chief is shown, each of these is made from the one before:
// - A Night (night.stet) is the work that's left, as jobs, and the editors' time, as slots.
// - A Timetable (timetable.stet) puts the jobs of whole pages in slots. planner.stet searches for
//   one that keeps the most pages.
// - A Plan is a Night with its Timetable. It's all that dispatch.stet needs to choose an editor's
//   task, and its placements are what's saved.
// - A Schedule (forecast.stet) is a Plan with what it means: a Forecast for each page, and an
//   Assignment for each job that's booked.
//
// So a booked job has three forms. The search is quicker with positions in the Night, and calls it
// a Booking. An Assignment has ids, so that the claims in true_schedule.stet can compare it with
// the saved data. People want names, so plan_routes.stet sends a BookingView in `bookings`.
import server/http
import ./night { Job, Night }
import ./planner
import ./state { Placement, State }
import ./timetable { Timetable }

// The largest night takes up to 200 ms to plan, which is too near the usual limit of 250.
pub const planning_limits = http.Options { cpu: 1s }

pub data Plan { night: Night, timetable: Timetable }

// `asker` is the editor who's asking for a task just now, if anyone is.
pub fn Plan.new(state: State, now: Moment, asker: Str? = none) -> Plan {
  claim result.night.now == now and result.timetable.is_sound(result.night)
  claim if state.is_valid() { result.night.is_true_to(state) }
  claim if asker is none { result.night.leaves_time_to_ask(state) }

  night = Night(state, now, asker)
  timetable = planner.make_timetable(night, last_slots(state, night), last_order(state, night))
  Plan { night, timetable }
}

// Each job's slot in the last plan. That shift may since have been made longer or shorter, so it's
// taken to be the editor's last one that starts before the old one ended.
fn last_slots(state: State, night: Night) -> List<Size?> {
  positions = List.filled_by<Size>(night.slots.size, it => it)
  by_editor = positions.group_by(slot => placement(night, slot).editor)
  night.jobs.map<Size?>(job => {
    place = try state.last_plan.get(key_of(job))
    slots = try by_editor.get(place.editor)
    slots.last_where(slot => night.slots[slot].starts_at < place.shift_ends_at)
  })
}

// The last plan's jobs, with each editor's in the order that they were to do them. It's empty when
// all the copy is in.
fn last_order(state: State, night: Night) -> List<Size> {
  if not night.awaits_copy { return [] }

  var turns = List<(Moment, Int, Size)>()
  for position, job in night.jobs {
    place = state.last_plan.get(key_of(job)) else continue
    turns.push((place.shift_ends_at, -place.followers, position))
  }

  turns.sorted().map(((_, _, job)) => job)
}

// Writes only the rows that differ, which are usually few.
pub fn Plan.save(self, edit state: State) {
  claim identical(state, State { ..old state, last_plan: state.last_plan })

  placements = @placements()
  for key in state.last_plan.all().keys() {
    if not placements.has(key) { state.last_plan.remove(key) }
  }

  for key, place in placements {
    if state.last_plan.get(key) != place { state.last_plan.put(key, place) }
  }
}

// Whether saving it would change nothing.
pub fn Plan.is_saved_in(self, state: State) -> Bool {
  @placements() == Map.of_pairs(state.last_plan.all().to_list())
}

fn Plan.placements(self) -> Map<(Text, Text), Placement> {
  var placements = Map<(Text, Text), Placement>()
  for slot in 0..@night.slots.size {
    for behind, job in @timetable.jobs_in(slot).reversed() {
      followers = if @night.awaits_copy { behind } else { 0 }
      placements[key_of(@night.jobs[job])] = Placement { ..placement(@night, slot), followers }
    }
  }

  placements
}

fn key_of(job: Job) -> (Text, Text) { (job.story_id, job.task.name) }

fn placement(night: Night, slot: Size) -> Placement {
  Placement {
    editor: night.editor_ids[night.slots[slot].editor],
    shift_ends_at: night.slots[slot].ends_at,
  }
}
