// Chooses the pages to keep, and makes a timetable for them.
//
// Keeping the most pages is NP-hard, so this is a search with a limit on its effort. It has no
// clock and a fixed seed, so the same night always gets the same plan.
import random { Rng }
import ./night { Night, time_to_ask }
import ./timetable { Opening, Timetable }

const max_rounds = 1000

// In slots and bookings looked at. It keeps the search to some tens of milliseconds.
const max_effort = 10_000_000

// `last_slots` has each job's slot in the last plan, if it had one, and `last_order` has their
// order if that matters. The pages of that plan are only given up if they no longer fit, for a
// plan that keeps more, or for one that keeps as many and fewer with a late story.
pub fn make_timetable(night: Night, last_slots: [Size?], last_order: [Size]) -> Timetable {
  claim result.is_sound(night)

  pages = contenders(night)
  by_closing_time = timetable_of(night, pages, :soonest_done)
  if by_closing_time.pages.size == pages.size { return by_closing_time }

  work = Map.of(pages, page => (page, least_work(night, page)))
  smallest_first = timetable_of(night, pages.sorted_by(page => work[page]), :least_work)
  var start = restore(night, pages, last_slots, last_order)
  if by_closing_time.pages.size > start.pages.size { start = by_closing_time }
  if smallest_first.pages.size > start.pages.size { start = smallest_first }
  avoid_late_stories(night, work, improve(night, work, start, avoided: Set()))
}

// A late story may never come, and waiting for it could lose another page as well. This is a search
// of its own, so that it takes no effort from the one for more pages.
fn avoid_late_stories(night: Night, work: Map<Size, Int>, take start: Timetable) -> Timetable {
  proved require start.is_sound(night)
  claim result.is_sound(night)

  pages = work.keys()
  late = Set.of(pages.filter(page => night.pages[page].has_late_story))
  left_out = pages.filter(page => not late.has(page) and not start.pages.has(page))
  if left_out.is_empty() { return start }

  // First each page that's left out is tried in place of one late page, which leaves the others
  // alone. The likeliest to make room is the largest of those that close before it.
  for page in left_out.sorted_by(page => work[page]) {
    dropped =
      start.pages.filter(it => late.has(it)).max_by(it => (it < page, work[it])) else return start
    var trial = copy start
    trial.remove_page(night, dropped)
    if trial.add_page(night, page, it => score(:soonest_done, it)) { start = trial }
  }

  improve(night, work, start, avoided: late)
}

// More pages are better, and then fewer of the avoided ones.
fn merit(timetable: Timetable, avoided: Set<Size>) -> (Int, Int) {
  (timetable.pages.size, -timetable.pages.count(page => avoided.has(page)))
}

// The pages that need an editor's time and might be kept, the first to close first.
fn contenders(night: Night) -> List<Size> {
  List.filled_by<Size>(night.pages.size, position => position).filter(position => {
    page = night.pages[position]
    not page.has_slipped and not page.jobs.is_empty() and page.is_within_reach
  })
}

// The seconds that a page would take if the fastest editor did each job.
fn least_work(night: Night, page: Size) -> Int {
  night.pages[page].jobs.sum(job => {
    costs = night.jobs[job].costs.filter_map(cost => cost)
    (time_to_ask + (costs.min() else panic("a contender's jobs each have an editor"))).seconds()
  })
}

// How to choose among a job's openings.
type Preference = soonest_done | least_work | latest_done

table score(preference: Preference, opening: Opening) -> Int {
  :soonest_done | _ => opening.ends_at
  :least_work   | _ => opening.cost.micros()
  :latest_done  | _ => -opening.ends_at
}

// Books as many of these pages as fit, trying them in order.
fn timetable_of(night: Night, pages: [Size], preference: Preference) -> Timetable {
  claim result.is_sound(night)

  var timetable = Timetable(night)
  for page in pages {
    _ = timetable.add_page(night, page, it => score(preference, it))
  }

  timetable
}

// Books the last plan's pages, with each job where it was if it still fits there. While copy is
// out, the same jobs might not fit in another order, so the old one is tried first.
fn restore(night: Night, pages: [Size], last_slots: [Size?], last_order: [Size]) -> Timetable {
  claim result.is_sound(night)

  var timetable = Timetable.in_order(night, pages, last_order, last_slots)
  for page in pages {
    is_new = night.pages[page].jobs.all(job => last_slots[job] is none)
    if is_new or timetable.pages.has(page) { continue }
    _ = timetable.add_page(night, page, it => {
      if last_slots[it.job] == it.slot { Int.min_value() } else { score(:soonest_done, it) }
    })
  }

  timetable
}

// Each round takes a few pages out, and tries all the missing ones in a new order. It goes on from
// there if that's no worse. The result only changes for a timetable with more merit.
// `work` has the seconds that each contender needs, and the `avoided` pages are tried last.
fn improve(night: Night, work: Map<Size, Int>, start: Timetable, avoided: Set<Size>) -> Timetable {
  proved require start.is_sound(night)
  claim result.is_sound(night)

  var best = copy start, current = copy start, rng = random.new(1), effort = 0
  pages = work.keys()
  for _ in 0..max_rounds {
    if best.pages.size == pages.size { break }

    var trial = copy current
    for page in rng.sample(current.pages, Size(rng.between(1, 4))) {
      trial.remove_page(night, page)
    }

    var missing = pages
      .filter(page => not trial.pages.has(page))
      .map(page => { (avoided.has(page), work[page] * rng.between(10, 30), page) })

    missing.sort()
    for (_, _, page) in missing {
      if effort > max_effort { return best }
      effort += night.pages[page].jobs.size * (night.slots.size + night.jobs.size / 2)
      add_somehow(night, edit trial, page, edit rng)
      if merit(trial, avoided) > merit(best, avoided) { best = trial }
    }

    if merit(trial, avoided) >= merit(current, avoided) { current = trial }
  }

  best
}

fn add_somehow(night: Night, edit timetable: Timetable, page: Size, edit rng: Rng) {
  claim if (old timetable).is_sound(night) { timetable.is_sound(night) }

  preference = Preference.all[rng.below(Preference.all.size)]
  noise = 1m * rng.below(20)
  _ = timetable.add_page(night, page, it => score(preference, it) + rng.between(0, noise.micros()))
}
