// The viewer's ration of matches.
import ./clock { ticks_per_second }

pub const most = 3
pub const seconds_per_match = 20

const ticks_per_match = seconds_per_match * ticks_per_second
const full = most * ticks_per_match

type Savings = Int where 0 <= it <= full

// Time is saved up a tick at a time, and a match costs 20 seconds of it. So what has been saved
// toward the next match is kept when another is spent.
pub type Matchbox { pub readonly saved: Savings = full }

pub fn Matchbox.new() -> Matchbox {
  claim result.count() == 3

  Matchbox {}
}

pub fn Matchbox.count(self) -> Int {
  claim 0 <= result <= 3

  @saved / ticks_per_match
}

// This is rounded up, and means nothing while the box is full.
pub fn Matchbox.seconds_to_next(self) -> Int {
  spec ticks = (@count() + 1) * 400 - @saved
  claim (result - 1) * 20 < ticks <= result * 20

  (ticks_per_match - @saved % ticks_per_match).ceil_div(ticks_per_second)
}

pub fn Matchbox.spend(edit self) {
  require @count() > 0
  claim @count() == old @count() - 1
  claim @seconds_to_next() == old @seconds_to_next()

  @saved -= ticks_per_match
}

pub fn Matchbox.step(edit self) {
  claim @saved == old @saved + (if old @count() < 3 { 1 } else { 0 })

  if @saved < full { @saved += 1 }
}

pub type Event = tick | strike

// How many of these strikes find a match to spend.
spec fn spent(box: Matchbox, events: [Event]) -> Int {
  event = events.first() else return 0
  (if event == :strike and box.count() > 0 { 1 } else { 0 }) + spent(after(box, event), events[1..])
}

spec fn after(box: Matchbox, event: Event) -> Matchbox {
  var next = box
  if event == :tick { next.step() } else if next.count() > 0 { next.spend() }
  next
}

// In any T seconds, whatever went before, no more than 3 + T/20 matches are spent.
pub proof fn ration_holds(box: Matchbox, events: [Event]) {
  spec ticks = events.count(event => event == :tick)
  claim spent(box, events) * 400 <= box.saved + ticks
  claim spent(box, events) <= 3 + ticks / (20 * ticks_per_second)

  if events.size > 0 { ration_holds(after(box, events[0]), events[1..]) }
}

test "a match comes back every 20 seconds, and spending another doesn't restart the wait" {
  var box = Matchbox(), counts = List<Int>()
  for second in 0..=100 {
    if second == 0 or second == 10 { box.spend() }
    if second is 19 | 20 | 21 | 39 | 41 | 100 { counts.push(box.count()) }
    for _ in 0..ticks_per_second { box.step() }
  }

  expect counts == [1, 2, 2, 2, 3, 3]

  // Time that passes while it's full isn't saved.
  for _ in 0..3 { box.spend() }
  expect box.count() == 0 and box.seconds_to_next() == 20
  for _ in 0..19 { box.step() }
  expect box.seconds_to_next() == 20
  box.step()
  expect box.seconds_to_next() == 19
}
