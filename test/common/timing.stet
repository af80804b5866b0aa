// Times the scripts' work, and stops a script that's too slow or gets the wrong answer.
import handmade { Cover, Stroke, hide }
import ./drawings { layers_of }

// Returns the work's result, unless it takes longer than the patience.
pub fn timed<T: Owned>(title: Str, patience: Duration, work: fn() -> T) -> T {
  start = Clock.monotonic()
  answer = work()
  elapsed = Clock.monotonic() - start
  Console.print("{title}: {elapsed}")
  if elapsed > patience { panic("it took too long") }
  answer
}

// Expects the covers, which are in front of all the strokes, to leave just this ink.
pub fn expect_left(title: Str, strokes: [Stroke], covers: [Cover], expected: [Stroke]) {
  stack = layers_of(covers)
  shown = timed(title, 5s, () => hide(strokes, stack) catch problem { panic("{problem}") })
  if shown != expected { panic("the wrong ink was left") }
}
