// The page's state, and everything that changes it.
import ./input { Input, Move, Source }
import ./rules/jobs { Job }
import ./rules/shift { Shift }
import ./rules/skater { ticks_per_second }

// The clock waits at `ready` until the apprentice first moves.
pub type Phase = briefing | ready | working

pub var phase = Phase.briefing
pub var shift = Shift(Job(:tiddler))
pub var input = Input()

// The part of a tick that has passed since the last whole one.
var spare_ticks = 0.0

pub live is_on_the_job = @phase is :ready | :working

pub fn start() {
  @shift = Shift(Job(@shift.job.name))
  @input = Input()
  @phase = :ready
}

pub fn press(take source: Source, move: Move) {
  if not @is_on_the_job { return }
  @input.press(source, move)
  @phase = :working
}

pub fn release(source: Source) { @input.release(source) }

// The rules run in ticks of one length, so they're the same at any frame rate.
pub fn advance(seconds: F64) {
  if @phase != :working { return }
  @spare_ticks += seconds * F64(ticks_per_second)
  while @spare_ticks >= 1.0 {
    @spare_ticks -= 1.0
    _ = @shift.tick(@input.next_controls())
  }
}

// A key that's let go in another window is never reported.
task let_go_on_leaving {
  loop {
    await Window.wait_for(["blur"])
    @input = Input()
  }
}
