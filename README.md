# Following the Smoke

A grassy plain in the browser, drawn by WebGPU. Tall gold grass burns, and sweet shoots come up
through the ash. An antelope that sees the smoke remembers the place, waits for the shoots, and
weighs the walk against the lawn that it already has. If it goes, companions may follow on trust.
Wherever they graze, the grass stays too short to burn, so the herds decide where the next fire
can go. Grass that they keep short for long enough becomes old lawn, a firebreak that lasts, and
they come home to it.

    stet run     # serves it at http://127.0.0.1:8080, for a browser that has WebGPU
    stet test    # runs the tests, some of which need Chromium
    stet prove   # proves the claims

## What you can do

- **Fire.** Touch the gold grass, or drag a line through it. The button shows how many matches you
  have. A fire runs before the wind, throws embers ahead of itself, stops at lawns and water, and
  dies within about half a minute.
- **Rain.** Bring a shower, and drag it along. It douses flames and hurries the shoots, and animals
  that see it fall on a burn go there sooner.
- **Watch.** Touch an animal to read what it knows and means to do. Scroll or pinch to go closer,
  and the view follows it. Touch the ground to learn how near it is to old lawn, or how long that
  will last.

To make an old lawn, burn a patch near a herd, and keep watering it while they graze. It's deep green
with cushions of clover and daisies.

A bubble hangs over an animal that remembers smoke, and turns green as it waits. A dotted trail runs
from a leader to its burn, and its followers have threads to it in place of bubbles. One that's going
home has a little blue house over it. The toolbar can hide those, pause or hurry time, and turn off
the dry lightning that starts a fire when you don't. That also clears a storm that has yet to strike.

With a keyboard, Tab to the plain. The arrows move a mark over it, and Enter uses the tool there.
`?` lists the keys. Each visit is different, unless the address ends with a seed such as `?seed=7`.

## The rules

- **While a fire is under 20 seconds old, its flames now and then throw an ember.** That goes for the
  viewer's fires, lightning's and the opening ones, with lightning on or off, and uses no match. An
  ember comes down about a second later, three to five cells downwind and up to one to either side.
- **Where an ember lands it can start a spot fire,** which begins as that one cell, is part of the burn
  that threw it, and is as old. A fire in open grass makes about ten. An ember dies if it comes down
  off the plain, or on ground that's too short or too wet for a match.
- **An ember can't carry a fire over a firebreak.** It also dies if any cell under its flight is too
  short to burn and isn't alight, as a lawn, water or burned ground is.
- **A thrown ember is a bright speck that arcs to the ground,** by day and night, and is larger than
  those that only rise. Pause holds it in the air, and Thoughts doesn't hide it.
- **Grazing onto a burn isn't traveling.** An animal looks for food within six cells, keeps near its
  companions and runs from flames, and that may bring it to a burn that it never saw.
- **A shower is rain on a burn when its middle is within two cells of ground that the fire has burned or
  is burning.** Ground belongs to the last fire that burned it. A shower within nine cells of the flame
  that an animal noticed counts too. It only hurries an animal that remembers that burn and is within 44
  cells of the shower, and a leader still walks to where it saw the smoke.
- **A follower may go early, or against its own verdict.** It may leave before its own wait is over,
  and one that would be left in a group of fewer than seven goes even if it thinks the walk isn't
  worth it. It may also forget the smoke on the way. So a card only says when an animal might lead.
- **A cell becomes old lawn once 40 units have been eaten from it while it stood under 32.** Its
  count returns to zero when it reaches 32, or goes 180 seconds without a bite, and then old lawn
  lapses. A bite that gets nothing doesn't count. The lawns that the herds begin on start old.
- **Old lawn stops growing at 24 units,** rain or not, and anything above that stands until it's
  eaten. It's sweeter than an ordinary lawn, but not than shoots with a quarter of their ash.
- **An animal's home is the last cell of old lawn that it ate from.** If it's grazing more than 14
  cells from there, it soon walks back, once it's no longer eating fresh shoots and 30 seconds have
  passed since any journey to a burn. Companions tend to leave together, but each goes by its own
  memory, and nobody follows it. It only learns that its home has lapsed within six cells of it, and
  then forgets it.
- **Going home isn't traveling to a burn,** even across one, or if home has since burned. On the way
  an animal runs from flames, notices smoke, and may lead or follow as a grazing animal would.
- **Herds travel and arrive with room between them.**
- **With Watch, a touch or Enter picks the nearest animal that's in reach.** That's within 1.5 cells of
  the middle of its body, or 2 for a wildebeest, or within 20 pixels if that's farther, but never four
  cells or more. One that finds no animal gets one message about the ground there.
- **Old lawn has its own color and texture,** by day and night, and they fade over its last minute.
- **The viewer has three matches,** and never more. A touch, Enter or one whole drag spends one when
  it first lights a cell, and is free if it lights nothing. While there are fewer than three, one
  comes back every 20 seconds of the plain's time, and spending another doesn't restart that wait.
  With none left, nothing lights, and one message gives the seconds to the next. Lightning, the
  opening fires and rain use none.
- **A drag lights only 20 cells of its path,** measured along it from where it first caught, short
  grass included. As with a touch, the fuel in the four cells beside each of those catches too.
- **A finger uses no tool in its first 150 ms, unless it lifts.** If a second lands in that time,
  even on a panel, the touch only moves the view. Otherwise the drag acts from where it began. No
  rule can tell every pinch from a drag: if the second finger comes later, whatever the first has
  lit, watered or let go by then stays so. A mouse or a pen acts at once.
- **A pinch on the card moves the view like any other,** and goes on watching the animal. One finger on
  the card uses no tool. No pinch outside the help enlarges the page.
- **Closing a panel never sets a fire or brings rain.** For half a second of real time after a click or
  touch closes the help or the card, a press on the plain uses no tool and gets no message. An Enter
  that closes the help does nothing on the plain while it's held.
- **A visit opens with the plain filling the window,** and every way of zooming out reaches the whole
  of it, centered. A touch on the margin around it lights nothing, brings no rain and gets no message.
- **The card keeps off its animal and the toolbar, and nothing is printed over it.** It moves aside when
  the animal comes near or a message shows, and goes back once there's room. If it has to cover the hint
  or the tally, those are hidden meanwhile. It only runs off the edge where there's no room for it.
- **The grass keeps its colors at night.** Fuel is dim gold, and a lawn is dim green.

### Proved

Most rules are in site/src/rules, in whole numbers, and other code can't write the state that they're
about. Claims in site/src/plain carry them into the running simulation, and those at the top of
app.stet stop the page from going around them. A tick is a twentieth of a second of the plain's time,
and fuel is grass that stands at 32 units or more.

- **Every unit of grass that has grown is standing, eaten or burned.** A cell only loses grass to a
  flame that's in it, which counts as burned, or to an animal within two cells across and down, which
  counts as eaten. Grazing never bares the ground. The one exception is the lawns that the herds begin
  on, which start out cropped. Where those lie is only tested.
- **Fire can't cross ground with too little fuel.** A cell with under 32 units doesn't catch, from a
  match, a spark or an ember. A spark that goes from a flame to fuel in the next cell does light it. A
  touch or a bolt lights the fuel in its own cell and the four beside it, and nothing if its own cell
  is short or soaked.
- **A fire that's ringed by short grass stays inside, embers and all,** for as long as the ring stands
  under 31 units and no other fire is burning or lit outside it. A touch or a bolt inside the ring
  lights nothing outside. That short grass also stops an ember while there's a fire outside the ring,
  or where it doesn't make a ring, is only tested.
- **A spot fire only comes from an ember, and an ember only from a flame** whose burn is under 20
  seconds old. An ember lights nothing for 21 ticks. Then it can only light the cell where it lands, if
  that's on the plain, has fuel and isn't soaked, and the new flame joins the ember's burn. It does
  light such a cell if there's only fuel around its path. That a burn's age runs from when it was lit,
  and that a spreading flame stays part of its burn, are only tested.
- **The place that's chosen for an ember to land is three to five cells downwind,** and up to one aside.
  That it then lands there, on just the 21st tick, is only tested. So are which way the wind blows and
  how often embers are thrown.
- **With lightning off, no fire starts by itself.** Each flame after a tick was there before it, is
  beside one that was, or is where an ember has come down.
- **Old lawn never has enough fuel to burn,** and doesn't grow past 24 units. A cell counts the units
  that are eaten from it while it's under 32. The 40th makes it old lawn, and reaching 32 clears the
  count.
- **Beyond the first lawns, only grazing makes old lawn, and only 180 seconds without a bite ends
  it.** Each bite gives it the full 180 seconds again.
- **An animal only goes home to a cell that it ate from itself, while that was old lawn.** Each such
  bite makes that cell its home. It only sets off if it's grazing more than 14 cells away, hasn't been
  eating fresh shoots, and ended its last journey at least 30 seconds ago. When it checks on its home,
  it forgets it if that has lapsed and is within six cells, and not otherwise. That setting off and
  forgetting go by the animal's true place and time is only tested.
- **In any T seconds of the plain's time, at most 3 + T/20 strokes of the torch begin to light
  anything.** The viewer has no other way to start a fire. A stroke pays one match, when it first
  lights a cell, and one comes back for every 20 seconds that the box isn't full. A stroke lights dry
  fuel, unless it has no match to pay with, is off the plain, or has gone 20 cells. That each touch,
  Enter or drag is one stroke, and that the 20 cells are measured along its path from where it caught,
  are only tested.
- **Calling for rain off the plain changes nothing.** Which place a pixel shows is only tested.
- **Watch picks the nearest animal that's in reach, and finds none only if none is.** Where a body's
  middle is, and how many pixels a cell takes, are only tested.
- **The seconds and units that Watch reports are the cell's own,** with the seconds rounded up.
  Finding the cell and wording the message are only tested.
- **The place that's chosen for the card overlaps neither its animal's ring nor the toolbar.** It's wholly
  in the window if a card of that size fits anywhere there. Measuring them, the card's size, putting it
  there, and that nothing else is shown over it, are only tested.
- **An animal travels to a burn only if it saw the smoke, or is following a companion who did.** The
  only way to learn of a burn is from one of its flames, within 44 cells of where the animal is
  standing. A leader always remembers the burn that it's going to. A follower's leader is always of
  its own kind, is leading, and was within 14 cells when the follower joined it.
- **Shoots on ash are better food than an ordinary lawn, and that is better than fuel.** Shoots count
  while at least 3% of their ash is left. Old lawn is better than an ordinary lawn too, and shoots with
  a quarter of their ash are better than old lawn that has none. All of this is about grass that's over
  6 units tall, since anything shorter is no food at all. That fires leave ash, and that animals choose
  the better food, are only tested.
- **A leader only sets off for a burn that it judges worth the walk.** No burn is worth it until 32
  seconds after the animal saw its smoke, or 16 if the animal saw rain fall there. It weighs its own
  distance against how sweet its recent bites were. A shorter walk, a poorer lawn or rain never turns
  a yes into a no. Just where the balance tips is only tested.
- **A follower only goes if it's willing, or would be left in a group of fewer than seven.** If it
  has finished waiting for that burn itself, it's willing when it judges the walk worth it. If not,
  it's willing on a poor lawn and not on a very sweet one. Where it draws that line is only tested.
- **Rain hurries an animal just when it sees it fall on a burn that it remembers,** and only toward that
  burn. The shower has to be within 44 cells of the animal, and within two of the burn's ground or nine
  of the flame that the animal first noticed. A dry storm doesn't count, and nor does a shower in its
  last two seconds. Rain tells no animal of a burn that it hasn't seen.
- **Ground belongs to the burn that's alight there, or else to the last one that took grass from it.**
- **An animal forgets a burn 85 seconds after it first saw the smoke,** or sooner if it has finished
  waiting and is within six cells of where it saw it. It does so when it next thinks, and a leader
  keeps the burn that it's going to. That each animal thinks every eighth tick, forgets a burn at a
  journey's end, and forgets for no other reason, are only tested.
- **Of several burns in mind, the foremost is one that the animal would leave for,** or if there's
  none, the one whose wait ends first. That the card and the bubble speak of it is only tested.

These gaps apply to the whole list:

- Most claims only limit what may happen. That grass grows, fires spread and throw embers, and animals
  eat, notice smoke and set off at all, is only tested.
- The rules about journeys and going home are proved of what an animal remembers and means to do. That
  its legs obey is only tested.
- The claims share a few small helpers with the code, which are only tested. They give the cell that an
  animal is in, a cell's middle, whether a place is on the plain, where an ember lands and when a storm
  strikes.
- A claim says nothing of a call that panics. The program checks as it runs, and would panic, for an
  index or a number that's out of range, a flame with no burn, and a leader with nowhere to go.

### Only tested

- A herd keeps its lawn too short to burn, and a lawn that's left lapses and grows tall again. Old
  lawn holds a herd better than other lawn does.
- Wildebeest that leave for a burn are mostly home three minutes after they arrive. An animal walks
  back to a home that has lapsed or burned, and on its way runs from flames and may leave for a burn.
  One that sees a companion going home leaves sooner.
- On seed 7, watering the first burn for two minutes leaves at least 40 cells of old lawn five minutes
  later, where there would be at most 20. It depends on a herd coming, which one did at each of ten
  moments to begin that were tried by hand.
- Fires run downwind, stay small and go out. Rain puts them out, and brings shoots and herds sooner.
- Over 20 seeds, a touch in open grass makes 5 to 15 spot fires and burns at most 850 cells on average,
  and is always out within 35 seconds. A herd that sees it remembers one smoke. Lightning's fires and
  an opening fire make spot fires too, and none costs a match.
- An ember that outlasts its flames still lights its cell, and that fire dies down on time.
- No line of fuel crosses the river, and no ember lights the far bank.
- A herd waits, and then reaches the burn. One that's out of sight of the smoke stays at home, and
  fires and burns at the far side of the plain change nothing that it does or notices.
- An animal leaves straw for a lawn and a lawn for shoots, if they're within six cells.
- Under random fires and showers, a warden checks each tick from outside. A grazing animal never
  heads for a place more than six cells off. Unless it's running from flames, a leader heads for the
  smoke that it saw, and an uncrowded follower for its leader. A journey only ends at its burn, and
  a walk home only begins and ends as the rules say. It keeps its own record of which fire burned each
  cell, and says just who has seen rain on which burn. On three seeds it also checks that ash comes
  only from flames, and wet ground only from showers.
- No animal leads the way before the wait on its card is over. A grazing animal's bubble agrees with
  its card, a traveler's card with its errand, and a leader's ring with the smoke that it saw.
- A drag lights its 20 cells, or draws one shower along, however fast it is. A touch whose second
  finger lands within 150 ms changes nothing on the plain, and spends no match. The keyboard's mark
  reaches the corners, and Enter acts under it.
- A pinch that's wholly or partly on the card zooms the plain, and one on any panel but the help leaves
  the page its own size. One finger on the card changes nothing.
- However a click or touch closes the help or the card, a press in the next half second does nothing with
  any tool, and one after that works.
- The count at the Fire button follows the matches, and a refused touch or drag gets one message.
- In windows of many shapes, the buttons, the keys, the wheel and a pinch all reach the whole plain.
- Tall grass is gold at every hour, and a lawn is green except that a sunset may redden it.
- Left alone for two minutes, three seeds give the same figures that they have since embers came.
- Left alone for twenty minutes, on three seeds, the plain has black, green and gold at each
  half minute. At least 1,000 cells stay short nine tenths of the time after minute 5, at least 400
  become old lawn, and at least 80 leaders set off. In the first ten minutes, at most 15 of 600 looks
  find more than 12 animals within three cells of one.
- The page's tests run the shaders. They look in the picture for the grass, burns, water, trees,
  antelope, kites, flames, smoke, rain, lightning, lilies, night, bubbles, a leader's ring, a
  follower's thread, a house, and old lawn and a paused ember at noon and at night, mostly where a twin
  of the world says that they are. They also read the tally, the card and Watch's messages. Old lawn's
  fading and an ember's arc are tested in their formulas, and not in the picture.

No test checks the shadows, the rising embers, the gait or a pinch on a trackpad. The picture has only
been seen on Chromium's software GPU, so its frame rate on a real one is unmeasured, and touches have
only been simulated.

### Where the brief was silent

- An ember flies for 1.05 seconds, to the middle of a cell. The ground is judged when it lands, so it
  can still catch after rain has put out the fire that threw it. It flies over wet grass and through
  rain unharmed, and one that will light nothing is drawn like any other.
- Every flame is as likely to throw an ember, so a long drag throws more than a touch. About three in
  four make no spot fire, mostly because they come down in or behind the fire's own front.
- The two cells between a shower and a burn are measured to the middle of a burned cell, as the nine are
  to the middle of the flame's. Animals go by where the shower is as a tick begins, since that's where
  its rain falls. One shower can be on two burns at once.
- A touch on flames that lights no new cell is free. A drag that began with no match can still catch
  if one comes back before it ends.
- A finger's drag that the browser interrupts in its first 150 ms does nothing.
- A pinch on a trackpad counts as a pinch. One that's wholly on the tally or the buttons does nothing.
- The half second also follows a click on the help's backdrop, and a touch on the ground that closes the
  card, but not a key or a drag. A press that begins in it uses no tool however long it lasts, though
  it can become a pinch. It doesn't hold up Enter.
- When the window changes shape, a view that filled it still does, and one that showed all still does.
- A phone that's held sideways has a narrow card in the top corner, so that it fits beside the animal.
- The card only covers a message, a tooltip, the zoom buttons or the keyboard's mark if it would
  otherwise run off the edge. Those are then hidden too, though a screen reader still gets the message.
- The tally is counted twice in each second of the plain's time, so it can lag a little in a pause.
  Its "Remembering smoke" leaves out those that are traveling to a burn, but not those that are going
  home, which have a bubble as well as a house. Old lawn is counted as that even if it has ash on it.
- An animal is "eating fresh shoots" while its recent bites average a sweetness of 66, as on its card.
  The card says old lawn instead once that's more than half of them.
- Old lawn's sweetness is 62, against 55 for other lawn. If it still has ash, it's as sweet as those
  shoots would be.
- The bite that makes a cell old doesn't make it a home, since it wasn't old lawn yet. A walk home ends
  three cells from it, or six if it has lapsed. Those that are going home count as company for an
  animal that would otherwise be deserted.
- A follower that's standing on ash has arrived once it's within 11.5 cells of its leader, and it ambles
  and may eat while the rest catch up.
- Bare ash is "Short grass".
- For Watch's aim, the middle of every animal's body is 1.2 cells above its feet.
- With several burns in mind, the card and the bubble speak of the foremost. So an animal that has
  turned one down says so, even while it waits for a newer one.
- Antelope wade through water, and are never born, burned or starved. Trees and kites are scenery.
- The grass that stands at the start counts as grown, and the first lawns count as eaten.

## Known limits

- A pinch inside the help enlarges the whole page. If the help is closed like that, the page stays
  enlarged. Only another pinch in the help undoes it, and the Help button may be out of sight.
- If the page misses the release of a mouse button, moving the mouse can set a fire.
- Holding P, H, Z or T flips its switch each time the key repeats.
- Without WebGPU, a click on the empty page still gets a message.

## The code

It's all in site/src, and each folder only uses those above it.

| | |
|-|-|
| rules/ | The rules: grass and old lawn, fire, minds and diet |
| plain/ | The simulation, which needs no GPU. Start with world.stet. It proposes sparks, embers, bites and journeys, and the rules decide. Its claims prove that it gives them the true facts |
| draw/ | The shaders. Start with painter.stet. There are no images, since each shape is cut out of a quad |
| page/ | The controls and panels, which app.stet puts together |

The page uses Stet's look, icons, dialog, toasts, tooltips, shortcuts and gestures, and the zoom
rules and buttons of extra/zoomable. It leaves out the `Zoomable` view itself, since that would
enlarge the canvas's pixels and take the drags that light fires. The tally is a few labeled figures
and not a table, so it doesn't use extra/data_table. The card doesn't use widgets/floating, which
places a box beside one anchor, and wouldn't keep it off the toolbar or the other panels.
