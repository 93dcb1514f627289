// A slow, plain planner for small nights. It's written from the spec, and shares no code with the
// real one.
import ./made_up { MadeUpNight, MadeUpPage }

data Stint { editor: Text, slowness: Int, leaves: Int }

// When each stint's editor is next free, in seconds. They then need 15 to ask for a task.
type Clocks = List<Int>

// Returns the most pages that can close on time, by trying every way to share out the work. Within
// a stint, work is done in order of closing times, which loses nothing.
pub fn most_pages(night: MadeUpNight) -> Int {
  stints = night.editors.flat_map(editor => {
    editor.shifts.map(((_, leaves)) => Stint {
      editor: editor.id,
      slowness: editor.slowness,
      leaves,
    })
  })

  arrivals = night.editors.flat_map(editor => editor.shifts.map(((arrives, _)) => 60 * arrives))
  var kept = Map<Clocks, Int>()
  kept[arrivals] = 0
  for page in night.pages.sorted_by(page => page.closes) {
    var ways = copy kept
    for (author, words) in page.stories { ways = do_story(ways, stints, page, author, words) }
    for clocks, count in ways { keep_best(edit kept, clocks, count + 1) }
  }

  kept.values().max() else panic("keeping no page is always possible")
}

fn do_story(
  ways: Map<Clocks, Int>,
  stints: [Stint],
  page: MadeUpPage,
  author: Str,
  words: Int,
) -> Map<Clocks, Int> {
  var proofread = Map<Clocks, Int>(), headlined = Map<Clocks, Int>()
  for clocks, count in ways {
    for i, first in stints {
      for j, second in stints[..i] {
        if first.editor == author or second.editor == author or first.editor == second.editor {
          continue
        }

        var after = copy clocks
        after[i] += 15 + 60 * first.slowness * words / 100
        after[j] += 15 + 60 * second.slowness * words / 100
        if after[i] <= 60 * min(first.leaves, page.closes)
            and after[j] <= 60 * min(second.leaves, page.closes) {
          keep_best(edit proofread, after, count)
        }
      }
    }
  }

  for clocks, count in proofread {
    for i, stint in stints {
      var after = copy clocks
      after[i] += 15 + 60 * stint.slowness * 2
      if after[i] <= 60 * min(stint.leaves, page.closes) { keep_best(edit headlined, after, count) }
    }
  }

  headlined
}

fn keep_best(edit ways: Map<Clocks, Int>, clocks: Clocks, count: Int) {
  ways[clocks] = max(ways.get(clocks) else count, count)
}
