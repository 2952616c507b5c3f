// Why the planner, which only looks among the presses, misses no place in the text.

part of eligibility

import ../job { Job }
import ../places { is_eligible }

pub proof fn no_place_is_missed(job: Job, plan: [Planned], made: [Slip]) {
  require made.size == plan.size and every i, slip in made { follows(slip, plan[i]) }
  require every kind: Kind {
    every place in 0..job.presses.size { not is_eligible(job, kind, place, plan) }
  }

  claim no_place_remains(job.text, job.layout, job.protected, job.mix, job.ignore_case, made)

  prove every kind: Kind {
    every run: List<Press> {
      if job.mix.weight(kind) > 0
          and is_place_for(kind, run, job.text, job.layout, job.protected, job.ignore_case) {
        not fits_among(made, kind, run)
      }
    }
  } by {
    place_is_taken(job, plan, made, kind, run)
  }
}

proof fn place_is_taken(job: Job, plan: [Planned], made: [Slip], kind: Kind, run: [Press]) {
  require made.size == plan.size and every i, slip in made { follows(slip, plan[i]) }
  require every place in 0..job.presses.size { not is_eligible(job, kind, place, plan) }
  require job.mix.weight(kind) > 0
    and is_place_for(kind, run, job.text, job.layout, job.protected, job.ignore_case)
  claim not fits_among(made, kind, run)

  if job.presses.find(run[0]) is some(place) { run_is_a_slice(job, run, place, run.size) }
}

// Presses that meet in the text are next to each other in the list, since none is empty.
pub proof fn run_is_a_slice(job: Job, run: [Press], place: Int, count: Int) {
  require every press in run { job.presses.has(press) }
  require every i in 1..run.size { run[i - 1].span.end == run[i].span.start }
  require 1 <= count <= run.size and job.presses.get(place) == run[0]
  decreases count
  claim place + count <= job.presses.size
    and every i in 0..count { job.presses[place + i] == run[i] }

  if count > 1 {
    run_is_a_slice(job, run, place, count - 1)
    if job.presses.find(run[count - 1]) is some(at) { prove at > place + count - 2 }
  }
}

pub proof fn last_key_can_be_dropped(text: Str, layout: Layout, mix: Mix, ignore_case: Bool) {
  require not text.is_empty() and is_plain(text, layout) and mix.dropped_key > 0
  claim not no_place_remains(text, layout, [], mix, ignore_case, [])

  presses.plain_text_is_unbroken(0, text, layout)
  last = text.bytes[text.size - 1]
  if layout.keystrokes.first_where(stroke => stroke.char == Char(last)) is some(stroke) {
    press = Press { stroke, span: Span { start: text.size - 1, end: text.size } }
    prove is_place_for(:dropped_key, [press], text, layout, [], ignore_case)
      and fits_among([], :dropped_key, [press])
  }
}
