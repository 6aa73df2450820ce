// The half second after a click or a touch closes the help or the card. A press on the plain uses
// no tool then, or the second half of a double click would act on what was under the panel.

const ignore_ms = 500.0

// On the clock of an event's `time_stamp`.
var closed_at: F64? = none

// Call this with the event by which a mouse or a finger has closed a panel.
pub fn notice(event: PointerEvent) { @closed_at = event.time_stamp }

// A key can click a button too, and that doesn't count.
pub fn notice_click(click: PointerEvent) {
  if click.click_count > 0 { notice(click) }
}

pub fn is_too_soon(press: PointerEvent) -> Bool {
  @closed_at is some(time) and press.time_stamp - time < ignore_ms
}
