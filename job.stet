// What both `mistype` and `misspellings` work from.

import ./keyboard { Layout }
import ./mix { Mix }
import ./presses { Press, are_presses_of, is_open, open_presses }
import ./record { Span }

// A text that's ready to be typed, with the key presses that may go wrong.
pub type Job {
  pub readonly text: Str,
  pub readonly layout: read Layout,
  pub readonly protected: [Span],
  pub readonly presses: List<Press>,
  pub readonly mix: Mix,
  pub readonly ignore_case: Bool,
}
  claim are_presses_of(@presses, @text, @layout)
  // It has no press that has to be left alone, and it has every other.
  claim every press in @presses { is_open(press, @text, @layout, @protected) }
  claim every press: Press {
    if is_open(press, @text, @layout, @protected) { @presses.has(press) }
  }

pub fn Job.new(text: Str, layout: Layout, protected: [Span], mix: Mix, ignore_case: Bool) -> Job {
  Job { text, layout, protected, presses: open_presses(text, layout, protected), mix, ignore_case }
}
