# Following the Smoke

This is a grassy plain to watch and play with, drawn in the browser by WebGPU. Tall gold grass
burns, and sweet shoots come up through the ash. An antelope that sees the smoke remembers the
place, waits for the shoots, and decides whether they're worth the walk. Wherever the herds graze,
the grass stays too short to burn, so they decide where the next fire can go. You set small fires
and bring rain.

    stet run     # serves it at http://127.0.0.1:8080, for a browser that has WebGPU
    stet test    # runs the tests, which need Chromium and take about twenty minutes
    stet prove   # proves the claims

## Try it

1. Open <http://127.0.0.1:8080/?seed=7>, and press P at once to pause.
2. Choose **Watch**, and click the gazelle that stands by itself just below the middle of the
   window, under a green bubble. Its card says "It saw smoke 26 s ago. It won't lead the way for
   another 6 s." The seconds differ a little if you were slower to pause.
3. Choose **Rain**, and click the black burn where the gazelle's dotted trail ends.
4. Press P again. The card now says "It saw smoke 26 s ago, and then rain. The shoots should be up,
   and it's tempted."

Each visit is different, unless the address ends with a seed, as that one does. Next, try to make an
old lawn: burn a patch near a herd, and keep watering it while they graze.

- **Fire** lights the gold grass where you touch or drag. Its button shows how many matches you
  have.
- **Rain** brings a shower, which you can drag along.
- **Watch** opens a card that tells what an animal knows and means to do, and the view follows that
  animal. A touch on the ground tells how near it is to being old lawn, or how long that will last.
- The other buttons pause or hurry time, turn off lightning, and hide the animals' thoughts.
- Scroll or pinch to go closer. With a keyboard, Tab to the plain, move a mark over it with the
  arrows, and press Enter to use the tool there. `?` lists the keys.

## The rules

Distances are in cells. Times are in the plain's own time, which passes in ticks of a twentieth of a
second. Grass is counted in units, and *fuel* is grass that stands at 32 units or more.

Only the rules under **Proved** are proved, and only within [these
limits](#what-the-proofs-leave-out). The others are at most tested.

### The three main rules

These are the ones that SPEC.md asks for.

**Proved**

- **Every unit of grass that has grown is standing, eaten or burned.** A cell only loses grass to a
  flame that's in it, which counts as burned, or to an animal within two cells across and down,
  which counts as eaten. Grazing never bares the ground. The one exception is the lawns that the
  herds begin on, which start out cropped.
- **Fire can't cross ground with too little fuel.** A cell with under 32 units doesn't catch from a
  match, a spark or an ember. A fire that's ringed by short grass stays inside, embers and all, for
  as long as the ring stands under 31 units and no other fire is burning or lit outside it. A touch
  or a bolt inside the ring lights nothing outside.
- **An animal travels to a burn only if it saw the smoke, or is following a companion who did.** The
  only way to learn of a burn is from one of its flames, within 44 cells of where the animal stands.
  A leader always remembers the burn that it's going to. A follower's leader is of its own kind, is
  leading, and was within 14 cells when the follower joined it.

**Not proved**

- The grass that stands at the start counts as grown, and what was cropped from the first lawns
  counts as eaten. Where those lawns lie is only tested.
- Grazing onto a burn isn't traveling. An animal looks for food within six cells, keeps near its
  companions and runs from flames, and that may bring it to a burn that it never saw. Going home
  isn't traveling either, even across a burn, or to a home that has since burned.

### Fire

**Proved**

- A touch or a bolt lights the fuel in its own cell and the four beside it, and nothing if its own
  cell is short or soaked. A spark that goes from a flame to fuel in the next cell lights it.
- With lightning off, no fire starts by itself. Each flame after a tick was there before it, is
  beside one that was, or is where an ember has come down.
- Ground belongs to the burn that's alight there, or else to the last one that took grass from it.

**Not proved**

- A fire runs before the wind, stays small, stops at lawns and water, leaves ash, and dies within
  about half a minute. A flame stays part of the burn that it spread from.
- Dry lightning starts a fire when you don't. Turning it off also clears a storm that has yet to
  strike.

### Embers

**Proved**

- A spot fire only comes from an ember, and an ember only from a flame whose burn is under 20
  seconds old.
- The place that's chosen for an ember to land is three to five cells downwind, and up to one aside.
- An ember lights nothing for 21 ticks, which is 1.05 seconds. Then it can only light the one cell
  where it lands, if that's on the plain, has fuel and isn't soaked. It does light such a cell if
  there's only fuel around its path. The new flame joins the ember's burn.

**Not proved**

- An ember lands on just the 21st tick, in the middle of the chosen cell. The ground is judged then,
  so it can catch after rain has put out the fire that threw it. It flies through rain and over wet
  grass unharmed.
- An ember dies if any cell under its flight is too short to burn and isn't alight, as a lawn, water
  or burned ground is. That's only proved for a whole ring with no fire outside it.
- A burn's age runs from when it was lit, and a spot fire is as old as its burn.
- Every young fire throws embers, whether it's yours, lightning's or one of the opening ones, and
  whether lightning is on or off. Each flame is as likely to throw one, so a long drag throws more
  than a touch.
- A fire in open grass makes about ten spot fires. About three embers in four make none, mostly
  because they come down in or behind the fire's own front.

### Matches

**Proved**

- You have three matches, and never more. One comes back for every 20 seconds that the box isn't
  full, and spending another doesn't restart that wait.
- A stroke of the torch pays one match when it first lights a cell, and is free if it lights nothing
  new. You have no other way to start a fire, so in any T seconds at most 3 + T/20 strokes begin to
  light anything.
- A stroke lights dry fuel, unless it has no match to pay with, is off the plain, or has gone 20
  cells.

**Not proved**

- Each touch, Enter or whole drag is one stroke. A drag's 20 cells are measured along its path from
  where it first caught, short grass included, and each lights the four beside it as a touch does.
- With no match left, you get one message that gives the seconds to the next. A drag that began with
  none can still catch if one comes back before it ends.
- Lightning, the opening fires, embers and rain use no match.

### Food and old lawn

**Proved**

- Grass of 6 units or less is no food at all. Of taller grass, shoots on ash are better food than an
  ordinary lawn while at least 3% of their ash is left, and an ordinary lawn is better than fuel.
  Old lawn is better than an ordinary lawn, but shoots with a quarter of their ash beat old lawn
  that has none.
- A cell counts the units that are eaten from it while it stands under 32, and the 40th makes it
  *old lawn*. A bite that gets nothing doesn't count. Beyond the first lawns, nothing else makes old
  lawn.
- The count returns to zero when the cell reaches 32 units, or goes 180 seconds without a bite. Only
  those 180 seconds end an old lawn, and each bite gives it all of them again.
- Old lawn doesn't grow past 24 units, rain or not, and never has enough fuel to burn.

**Not proved**

- Animals choose the better food. Old lawn's sweetness is 62, against 55 for other lawn. If it still
  has ash, it's as sweet as those shoots would be.
- An animal is "eating fresh shoots" while its recent bites average a sweetness of 66 or more.
- The lawns that the herds begin on start old. On old lawn, anything above 24 units stands until
  it's eaten.

### Journeys to a burn

**Proved**

- A leader only sets off for a burn that it judges worth the walk, and none is until 32 seconds
  after it saw the smoke. It weighs its own distance against how sweet its recent bites were. A
  shorter walk, poorer food or rain never turns a yes into a no.
- A follower only goes if it's willing, or would be left in a group of fewer than seven. If it has
  finished waiting for that burn itself, it's willing when it judges the walk worth it. If not, it's
  willing on a poor lawn and not on a very sweet one.
- An animal forgets a burn 85 seconds after it first saw the smoke, or sooner if it has finished
  waiting and is within six cells of where it saw it. It does so when it next thinks, unless it's
  leading there.
- Of several burns in mind, the *foremost* is one that the animal would leave for, or if there's
  none, the one whose wait ends first.

**Not proved**

- Just where the balance tips, for a leader or a follower, is only tested. A follower may leave
  before its own wait is over, and one that would be deserted goes even if it thinks the walk isn't
  worth it.
- An animal thinks every eighth tick. It also forgets a burn at the end of a journey there, and for
  no other reason. A follower may forget the smoke on the way.
- Herds travel and arrive with room between them. A follower that's standing on ash has arrived once
  it's within 11.5 cells of its leader, and it ambles and may eat while the rest catch up.

### Rain

**Proved**

- An animal waits 16 seconds in place of 32 just when it has seen rain fall on that burn, which it
  has to remember already. Rain tells it of no burn that it hasn't seen.
- It sees that when a shower's middle is within 44 cells of it, and either within two of the middle
  of a cell that belongs to the burn, or within nine of the middle of the flame that it first
  noticed. A dry storm doesn't count, and nor does a shower in its last two seconds. Animals go by
  where the shower is as a tick begins, and one shower can be on two burns at once.
- Calling for rain off the plain changes nothing.

**Not proved**

- Rain douses flames, and brings the shoots up sooner. A drag draws one shower along, however fast
  it is.
- A leader that has seen rain still walks to where it saw the smoke.

### Going home

**Proved**

- An animal's *home* is the last cell that it ate from while that was old lawn. The bite that makes
  a cell old doesn't count.
- It only sets off for home if it's grazing more than 14 cells away, hasn't been eating fresh
  shoots, and ended its last journey at least 30 seconds ago.
- When it checks on its home, it forgets it if that has lapsed and is within six cells, and not
  otherwise.

**Not proved**

- Those last two rules go by the animal's true place and time. Once it may set off, it soon does.
- Companions tend to leave together, but each goes by its own memory, and nobody follows it. Those
  that are going home still count as company for an animal that would otherwise be deserted.
- On the way an animal runs from flames, notices smoke, and may lead or follow as a grazing one
  would. The walk ends three cells from home, or six if that has lapsed.

### Watch and the card

**Proved**

- Watch picks the nearest animal that's in reach, and finds none only if none is. That's within 1.5
  cells of the middle of its body, or 2 for a wildebeest, or within 20 pixels if that's farther, but
  never four cells or more.
- The seconds and units that Watch reports of the ground are the cell's own, with the seconds
  rounded up.
- The place that's chosen for the card overlaps neither its animal's ring nor the toolbar. It's
  wholly in the window if a card of that size fits anywhere there.

**Not proved**

- The middle of every body is 1.2 cells above its feet. That, how many pixels a cell takes, finding
  the cell, wording the message, measuring the page and putting the card in its place are only
  tested.
- A touch or Enter that finds no animal gets one message about the ground. Bare ash is "Short
  grass".
- The card and the bubble speak of the foremost burn, so an animal that has turned one down says so
  even while it waits for a newer one. A card only says when an animal might lead, and never when it
  might follow. It says "old lawn" once that's more than half of the animal's recent bites.
- Nothing is printed over the card. It moves aside when the animal comes near or a message shows,
  and goes back once there's room. If it has to cover the hint or the tally, those are hidden
  meanwhile.
- It only covers a message, a tooltip, the zoom buttons or the keyboard's mark if it would otherwise
  run off the edge. Those are then hidden too, though a screen reader still gets the message.
- On a phone that's held sideways, the card is narrow and in the top corner, to fit beside the
  animal.

### Fingers, keys and the view

None of these is proved.

- A mouse or a pen acts at once. A finger uses no tool in its first 150 ms, unless it lifts, and
  then its drag acts from where it began. If the browser interrupts it in that time, it does
  nothing.
- If a second finger lands in those 150 ms, even on a panel, the touch only moves the view. If it
  comes later, whatever the first has lit, watered or let go by then stays so.
- A pinch on the card moves the view like any other, and goes on watching the animal. One finger on
  the card uses no tool. A pinch that's wholly on the tally or the buttons does nothing. No pinch
  outside the help enlarges the page, and one on a trackpad counts as a pinch.
- Closing a panel never sets a fire or brings rain. For half a second of real time after a click or
  touch closes the help or the card, a press on the plain uses no tool and gets no message, however
  long it lasts, though it can become a pinch. That also follows a click on the help's backdrop, and
  a touch on the ground that closes the card, but not a key or a drag.
- The half second doesn't hold up Enter. But an Enter that closes the help does nothing on the plain
  while it's held.
- A visit opens with the plain filling the window, and every way of zooming out reaches the whole of
  it, centered. A touch on the margin lights nothing, brings no rain and gets no message. When the
  window changes shape, a view that filled it still does, and one that showed all still does.

### The picture and the tally

None of these is proved.

- Burns are black, lawns are green and fuel is gold, and at night they keep their colors but are
  dim. Old lawn is a deeper green, with cushions of clover and daisies, and that fades over its last
  minute.
- A bubble hangs over an animal that remembers smoke, and turns green as it waits. A dotted trail
  runs from a leader to its burn, and its followers have threads to it in place of bubbles. One
  that's going home has a little blue house, above any bubble. Turning Thoughts off hides all but a
  watched animal's.
- An ember is a bright point that arcs to the ground, by day and night, even if it will light
  nothing. Pause holds it in the air, and Thoughts doesn't hide it. The smaller motes that only rise
  are scenery, as are the trees and the kites. Antelope wade through water, and are never born,
  burned or starved.
- The tally is counted twice a second, so it can lag a little in a pause. Its "Remembering smoke"
  leaves out those that are traveling to a burn, but not those that are going home. It counts old
  lawn as that even if it has ash on it.

## Known limits

- A pinch inside the help enlarges the whole page. If the help is closed like that, the page stays
  enlarged. Only another pinch in the help undoes it, and the Help button may be out of sight.
- If the page misses the release of a mouse button, moving the mouse can set a fire.
- Holding P, H, Z or T flips its switch each time the key repeats.
- Without WebGPU, a click on the empty page still gets a message.

## What the proofs leave out

- Most claims only limit what may happen. That grass grows, fires spread and throw embers, and
  animals eat, notice smoke and set off at all, is only tested. So are which way the wind blows, how
  often embers are thrown, and which place a pixel shows.
- The rules about journeys and going home are proved of what an animal remembers and means to do.
  That its legs obey is only tested.
- The claims share a few small helpers with the code, which are only tested. They give the cell that
  an animal is in, a cell's middle, whether a place is on the plain, where an ember lands and when a
  storm strikes.
- A claim says nothing of a call that panics. The program checks as it runs, and would panic, for an
  index or a number that's out of range, a flame with no burn, and a leader with nowhere to go.

## What is only tested

A *warden* checks each tick from outside, under random fires and showers. It keeps its own records,
and checks where each animal heads, where journeys and walks home begin and end, and who has seen
rain on which burn. On three seeds it also checks that ash comes only from flames, and wet ground
only from showers. Other tests run the plain and measure it:

- Left alone for two minutes, three seeds give the exact figures that the tests record. So does seed
  7, five minutes after a touch, a drag and a shower.
- Left alone for twenty minutes, on three seeds, the plain has black, green and gold at each half
  minute. At least 1,000 cells stay short nine tenths of the time after minute 5, at least 400
  become old lawn, and at least 80 leaders set off. In the first ten minutes, at most 15 of 600
  looks find more than 12 animals within three cells of one.
- Over 20 seeds, a touch in open grass makes 5 to 15 spot fires and burns at most 850 cells on
  average, and is always out within 35 seconds. A herd that sees it remembers one smoke. No line of
  fuel crosses the river, and no ember lights the far bank.
- A herd keeps its lawn too short to burn, and a lawn that's left lapses and grows tall again. Old
  lawn holds a herd better than other lawn does.
- A herd waits and then reaches the burn, and no animal leads before the wait on its card is over.
  Wildebeest are mostly home three minutes after they arrive. A herd that's out of sight of the
  smoke stays at home, and fires and burns that it can't see change nothing that it does.
- On seed 7, watering the first burn for two minutes leaves at least 40 cells of old lawn five
  minutes later, where there would be at most 20. That depends on a herd coming, which one did at
  each of ten starting moments that were tried by hand.

The page's tests use the mouse, fingers and keys in windows of many shapes, and read back the tally,
the card and the messages. They also run the shaders, and look in the picture for what a twin of the
world says is there. Old lawn's fading and an ember's arc are tested in their formulas, and not in
the picture. Tall grass is gold at every hour, and a lawn is green except that a sunset may redden
it.

No test checks the shadows, the motes, the gait or a pinch on a trackpad, and of the known limits
only the enlarging is tested. The picture has only been seen on Chromium's software GPU, so its
frame rate on a real one is unmeasured, and touches have only been simulated.

## Where to start in the code

It's all in site/src, and each folder only uses those above it in this table. Start with
`World.step` in plain/world.stet, which is one tick.

| Folder | What it holds |
|-|-|
| rules/ | These are most of the rules, in whole numbers: grass, fire, minds and diet. Other code can't write the state that they're about. |
| plain/ | This is the simulation, which needs no GPU. It proposes sparks, embers, bites and journeys, and the rules decide. Its claims prove that it gives them the true facts. herds.stet runs the animals, with a file for each job: memory, rain, journeys, homing, steering and grazing. |
| draw/ | These are the shaders, which painter.stet calls in order. There are no images, since each shape is cut out of a quad. |
| page/ | These are the controls and panels. session.stet holds the world and the tools, and viewport.stet hands the canvas's events to presses, keyboard and camera. card.stet measures the page, and dodge.stet chooses the card's place. |

app.stet puts the page together, and the claims at its top stop the page from going around the
rules.

A file's tests are beside it. The page's tests share helpers.tests and hand.tests, and the plain's
share running.tests and witnesses.tests. Spec functions, the warden and `rightly_picked` repeat the
code and its figures on purpose, so keep them apart from what they check.

The page uses Stet's look, icons, dialog, toasts, tooltips, shortcuts and gestures, and the zoom
rules and buttons of extra/zoomable. It leaves out the `Zoomable` view itself, since that would
enlarge the canvas's pixels and take the drags that light fires. The tally is a few labeled figures
and not a table, so it doesn't use extra/data_table. The card doesn't use widgets/floating, which
places a box beside one anchor, and wouldn't keep it off the toolbar or the other panels.
