// The real time, and the clock of a night that hasn't been saved yet.
import storage
import ./rules/night { NightClock }
import ./tonight

var opened_at = Clock.now()
pub var moment = Clock.now()

// A night isn't saved until something is entered, so that just opening the page can't save over one
// that it can't read. Until then, its clock is kept here.
live first_clock = storage.slot<NightClock?>("first_clock", none, shows_notice: false)
pub live unsaved_began = @first_clock.value?.began else @opened_at

task keep_time {
  loop {
    tick()
    await sleep(2s)
  }
}

task keep_first_clock {
  restart on tonight.is_saved

  if not tonight.is_saved {
    if @first_clock.value is none { @first_clock.set(NightClock { began: Clock.now() }) }
  } else if @first_clock.value is not none {
    @first_clock.set(none)
  }
}

pub fn tick() { @moment = Clock.now() }
