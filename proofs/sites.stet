// Why each slip that the rules allow is at one of the sites.

part of sites

pub proof fn allowed_slip_has_a_site(slip: Slip, sites: [Site], job: Job) {
  require has_sites_before(sites, job, job.presses.size)
  require every site in sites { is_site(site, job) }
  require is_allowed(slip, job.text, job.layout, job.protected, job.mix, job.ignore_case)
  require slip.span.start < slip.span.end
    and job.text.bytes[slip.span.start..slip.span.end] == slip.intended.bytes
  claim any site in sites { is_made_at(slip, site, job) }

  rest = job.text.bytes[slip.span.end..]
  label_names_its_keys(slip.kind, slip.intended, slip.typed, rest, job.layout)
  prove every meant: List<Keystroke> {
    if is_slip_of(meant, slip.kind, slip.intended, slip.typed, rest, job.layout) {
      any site in sites { is_made_at(slip, site, job) }
    }
  } by {
    keys_have_a_site(meant, slip, sites, job)
  }
}

// These keystrokes type what was intended, and a slip of this kind in them types what came out.
spec fn is_slip_of(
  meant: [Keystroke],
  kind: Kind,
  intended: [u8],
  typed: [u8],
  rest: [u8],
  layout: Layout,
) -> Bool {
  meant.size == kind.keystrokes
    and (every stroke in meant { layout.keystrokes.has(stroke) })
    and spelling(meant) == intended
    and can_type(kind, meant, rest, layout, typed)
}

proof fn label_names_its_keys(kind: Kind, intended: Str, typed: Str, rest: [u8], layout: Layout) {
  require is_as_labeled(kind, intended, typed, layout) and stands_out(intended, typed, rest, kind)
  claim any meant: List<Keystroke> { is_slip_of(meant, kind, intended, typed, rest, layout) }

  strokes = layout.keystrokes
  prove every a in strokes { spelling([a]) == bytes_of(a.char) }
  prove every a in strokes {
    every b in strokes {
      spelling([a, b]) == bytes_of(a.char) + bytes_of(b.char)
        and spelling([a, a, b]) == bytes_of(a.char) + bytes_of(a.char) + bytes_of(b.char)
        and spelling([a, b, b]) == bytes_of(a.char) + bytes_of(b.char) + bytes_of(b.char)
    }
  }

  // No label names more than two keys.
  prove any a in strokes {
    any b in strokes {
      is_slip_of([a], kind, intended, typed, rest, layout)
        or is_slip_of([a, b], kind, intended, typed, rest, layout)
        or is_slip_of([a, a, b], kind, intended, typed, rest, layout)
        or is_slip_of([a, b, b], kind, intended, typed, rest, layout)
    }
  } by {
    cases kind
  }
}

proof fn keys_have_a_site(meant: [Keystroke], slip: Slip, sites: [Site], job: Job) {
  require has_sites_before(sites, job, job.presses.size)
  require every site in sites { is_site(site, job) }
  require is_allowed(slip, job.text, job.layout, job.protected, job.mix, job.ignore_case)
  require slip.span.start < slip.span.end
    and job.text.bytes[slip.span.start..slip.span.end] == slip.intended.bytes
  require is_slip_of(
    meant,
    slip.kind,
    slip.intended,
    slip.typed,
    job.text.bytes[slip.span.end..],
    job.layout,
  )
  claim any site in sites { is_made_at(slip, site, job) }

  rules.short_spellings(meant)
  run = presses_from(slip.span.start, meant)
  prove run[run.size - 1].span.end == slip.span.end
  prove every press in run { is_open(press, job.text, job.layout, job.protected) }
  prove job.presses.has(run[0])
  if job.presses.find(run[0]) is some(place) {
    eligibility.run_is_a_slice(job, run, place, run.size)
    prove job.presses[place..place + run.size].map(press => press.stroke) == meant
    prove has_site(sites, job, slip.kind, place)
  }
}

// The presses that type these keystrokes one after another.
spec fn presses_from(start: Size, meant: [Keystroke]) -> [Press] {
  // Each press's end has to fit in a Size. A slip has up to 3 keystrokes, of up to 4 bytes each.
  require meant.size <= 3 and start + 3 * 4 <= Size.largest()
  claim result.size == meant.size
  claim every i, press in result {
    press.stroke == meant[i]
      and press.span.start == (if i == 0 { start } else { result[i - 1].span.end })
      and press.span.end == press.span.start + bytes_of(meant[i].char).size
      and press.span.end <= start + 4 * (i + 1)
  }

  stroke = meant.last() else return []
  before = presses_from(start, meant[..meant.size - 1])
  from = before.last()?.span.end else start
  before + [Press { stroke, span: Span { start: from, end: from + bytes_of(stroke.char).size } }]
}
