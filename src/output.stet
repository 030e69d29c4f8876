// Decides when what has been printed is written to standard output.
//
// Each answer has to be written within a second, but a write for each would be slow. So printing is
// buffered, and the buffer is written before any work that could keep it waiting too long.
import ./failure { Failure }

const flush_interval = 100ms

// A report with more pairs than this may take about that long to lay out.
const many_pairs = 10_000

pub type Work = more_turns | report(pairs: Size) | dump

pub type Output { flushed_at: MonotonicTime }

pub fn Output.new() -> Output { Output { flushed_at: Clock.monotonic() } }

pub fn Output.prepare_for(edit self, work: Work) {
  now = Clock.monotonic()
  is_due = match work {
    :more_turns => now - @flushed_at >= flush_interval

    // The last answers go out with a short report, or `| head -1` could close the pipe in between.
    :report(pairs) => pairs > many_pairs

    // A large one takes seconds to prepare.
    :dump => true
  }

  if is_due {
    _ = Stdout.flush()  // If this fails, so will `finish_printing`.
    @flushed_at = now
  }
}

// Writes the rest. Printing can't fail, so this is where any of it that was lost comes to light.
pub fn finish_printing() {
  if Stdout.flush() is :failed(_) {
    fail Failure { exit: :lost_output, message: "standard output couldn't be written" }
  }
}
