// A slow, plain planner for small nights. It's written from the spec, and shares no code with the
// real one.
import ./made_up { MadeUpNight, MadeUpPage }

data Stint { editor: Text, slowness: Int, arrives: Int, leaves: Int }

fn stints_of(night: MadeUpNight) -> List<Stint> {
  night.editors.flat_map(editor => {
    editor.shifts.map(((arrives, leaves)) => Stint {
      editor: editor.id,
      slowness: editor.slowness,
      arrives,
      leaves,
    })
  })
}

// The author and co-authors of the story at this position, none of whom may read it.
fn writers_of(night: MadeUpNight, page: MadeUpPage, position: Size) -> List<Text> {
  var writers: List<Text> = [page.stories[position].0]
  if night.coauthors.get("{page.id}{position}") is some(others) { writers.extend(others) }
  writers
}

// When each stint's editor is next free, in seconds. They then need 15 to ask for a task.
type Clocks = List<Int>

// Returns the most pages that can close on time, by trying every way to share out the work. Within
// a stint, work is done in order of closing times, which loses nothing.
pub fn most_pages(night: MadeUpNight) -> Int {
  stints = stints_of(night)
  var kept = Map<Clocks, Int>()
  kept[stints.map(stint => 60 * stint.arrives)] = 0
  for page in night.pages.sorted_by(page => page.closes) {
    var ways = copy kept
    for position, (_, words) in page.stories {
      ways = do_story(ways, stints, page, writers_of(night, page, position), words)
    }

    for clocks, count in ways { keep_best(edit kept, clocks, count + 1) }
  }

  kept.values().max() else panic("keeping no page is always possible")
}

fn do_story(
  ways: Map<Clocks, Int>,
  stints: [Stint],
  page: MadeUpPage,
  writers: [Text],
  words: Int,
) -> Map<Clocks, Int> {
  var proofread = Map<Clocks, Int>(), headlined = Map<Clocks, Int>()
  for clocks, count in ways {
    for i, first in stints {
      for j, second in stints[..i] {
        if writers.has(first.editor)
            or writers.has(second.editor)
            or first.editor == second.editor {
          continue
        }

        var after = copy clocks
        after[i] += 15 + 60 * first.slowness * words / 100
        after[j] += 15 + 60 * second.slowness * words / 100
        if after[i] <= 60 * min(first.leaves, page.closes)
            and after[j] <= 60 * min(second.leaves, page.closes) {
          keep_best(edit proofread, after, count)
        }
      }
    }
  }

  for clocks, count in proofread {
    for i, stint in stints {
      var after = copy clocks
      after[i] += 15 + 60 * stint.slowness * 2
      if after[i] <= 60 * min(stint.leaves, page.closes) { keep_best(edit headlined, after, count) }
    }
  }

  headlined
}

fn keep_best(edit ways: Map<Clocks, Int>, clocks: Clocks, count: Int) {
  ways[clocks] = max(ways.get(clocks) else count, count)
}

// ## Nights with copy still to come

// A story's tasks can be done from 15 seconds after it arrives until its page closes, in minutes.
data Draft { writers: List<Text>, words: Int, arrives: Int, closes: Int }

// One task, for an editor who takes so many seconds over it.
data Work { arrives: Int, closes: Int, seconds: Int }

// How many pages a plan keeps, and how many of those have a late story.
pub data Kept { pages: Int, late: Int }

// Like `most_pages`, but the order within a stint now matters, so this tries every order too. Of
// the plans that keep the most, it finds the one with the fewest pages that have a late story. It's
// minute 0, and a story that was expected before that is taken to arrive at minute 1.
pub fn best_with_copy_out(night: MadeUpNight) -> Kept {
  stints = stints_of(night)
  var best = Kept { pages: 0, late: 0 }, too_much = List<Int>()

  // Each bit of `choice` is a page. If some pages don't fit, they don't with others added.
  for choice in 0..1 << night.pages.size {
    if too_much.any(fewer => (fewer & choice) == fewer) { continue }
    var stories = List<Draft>(), count = 0, late = Set<Text>()
    for i, page in night.pages {
      if ((choice >> i) & 1) == 0 { continue }
      count += 1
      for position, (_, words) in page.stories {
        var arrives = night.expected.get("{page.id}{position}") else 0
        if arrives < 0 {
          arrives = 1
          late.add(page.id)
        }

        writers = writers_of(night, page, position)
        stories.push(Draft { writers, words, arrives, closes: page.closes })
      }
    }

    stories.sort_by(story => -story.words)
    if can_read(stories, 0, stints, stints.map(_ => List<Work>())) {
      if count > best.pages or (count == best.pages and late.size < best.late) {
        best = Kept { pages: count, late: late.size }
      }
    } else {
      too_much.push(choice)
    }
  }

  best
}

// Whether the stints have time to read the stories after the first `done`, and then headline them
// all, besides the work that each has been `given`.
fn can_read(stories: [Draft], done: Int, stints: [Stint], given: [List<Work>]) -> Bool {
  story = stories.get(done) else return can_headline(stories, stints, given)
  for i, first in stints {
    if story.writers.has(first.editor) { continue }
    one_read = with_task(given, stints, i, story, 60 * story.words / 100) else continue
    for j, second in stints[..i] {
      if story.writers.has(second.editor) or second.editor == first.editor { continue }
      both_read = with_task(one_read, stints, j, story, 60 * story.words / 100) else continue
      if can_read(stories, done + 1, stints, both_read) { return true }
    }
  }

  false
}

fn can_headline(stories: [Draft], stints: [Stint], given: [List<Work>]) -> Bool {
  story = stories.first() else return true
  for i in 0..stints.size {
    headlined = with_task(given, stints, i, story, 120) else continue
    if can_headline(stories[1..], stints, headlined) { return true }
  }

  false
}

// Gives stint `i` a task that takes the fastest editor so many seconds, if it has time for that.
fn with_task(
  given: [List<Work>],
  stints: [Stint],
  i: Int,
  story: Draft,
  seconds: Int,
) -> List<List<Work>>? {
  stint = stints[i]
  var after = copy given
  after[i].push(Work {
    arrives: story.arrives,
    closes: story.closes,
    seconds: stint.slowness * seconds,
  })

  if can_order(after[i], 60 * stint.arrives, stint.leaves) { after } else { none }
}

fn can_order(tasks: [Work], free_at: Int, leaves: Int) -> Bool {
  ends = tasks.map(task => max(free_at, 60 * task.arrives) + 15 + task.seconds)
  for i, task in tasks {
    if ends[i] > 60 * min(task.closes, leaves) { return false }
  }

  for i in 0..tasks.size {
    if can_order(tasks[..i] + tasks[i + 1..], ends[i], leaves) { return true }
  }

  tasks.is_empty()
}
