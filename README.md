# Following the Smoke

A grassy plain in the browser, drawn by WebGPU. Tall gold grass burns, and sweet shoots come up
through the ash. An antelope that sees the smoke remembers the place, waits for the shoots, and
weighs the walk against the lawn that it already has. If it goes, companions may follow on trust.
Wherever they graze, the grass stays too short to burn, so the herds decide where the next fire
can go.

    stet run     # serves it at http://127.0.0.1:8080, for a browser that has WebGPU
    stet test    # runs the tests, some of which need Chromium
    stet prove   # proves the claims

## What you can do

- **Fire.** Touch the gold grass, or drag a line through it. A fire runs before the wind, stops at
  lawns and water, and dies within about half a minute.
- **Rain.** Bring a shower, and drag it along. It douses flames and hurries the shoots, and animals
  that see it fall on a burn go there sooner.
- **Watch.** Touch an animal to read what it knows and means to do. Scroll or pinch to go closer,
  and the view follows it.

A bubble hangs over each animal that remembers smoke, and turns green as it waits. A dotted trail
runs ahead of a leader, and threads tie its followers to it. The toolbar can hide those, pause or
hurry time, and turn off the dry lightning that starts a fire when you don't. `?` lists the keys.
Each visit is different, unless the address ends with a seed such as `?seed=7`.

## The rules

### Proved

These are in site/src/rules, in whole numbers. Other code can't write the state that they're about.

- **Every unit of grass that has grown is standing, eaten or burned.** Growing, grazing and burning
  each change one cell, and move the units to the right total. Grazing never bares the ground.
- **Fire can't cross ground with too little fuel.** A cell with under 32 units doesn't catch, from
  a match or from a spark. A spark does catch if it goes from a flame to the next cell and finds
  that much. A fire inside any ring of short grass is still inside after a round of burning, and
  nothing outside has burned, whatever sparks fly. A ring that grows tall again is no firebreak.
- **An animal travels to a burn only if it saw the smoke, or is following a companion who did.** A
  leader always remembers the burn that it's going to. A follower's leader is always of its own
  kind and leading, and was within 14 cells when it was joined. The only way to learn of a burn is
  to look at one of its flames from within 44 cells. This is proved of each animal's memory and
  errand. That those are given its true position, and that its legs obey them, is only tested.
- **Shoots on ash are better food than a lawn, and a lawn is better than grass that can burn.**
- **The walk is weighed sensibly.** No burn is judged worth it until 32 seconds after its smoke was
  seen, or 16 after rain on it. One that's worth it would also be from nearer, from a poorer lawn or
  after rain. That animals wait for this verdict is only tested.

The claims share grid.stet's measures of distance with the code, and those are only tested.

### Only tested

- A herd keeps its lawn too short to burn, and a lawn that's left grows tall again.
- Fires run downwind, stay small and go out. Rain puts them out, and brings shoots and herds sooner.
- A herd waits, and then reaches the burn. One that's out of sight of the smoke stays at home.
- Under random fires and showers, only cells with fuel catch, and every leader has really been
  within sight of its fire.
- Left alone for twenty minutes, on three seeds, the plain has black, green and gold at each
  half minute.
- The page's tests run the shaders. They look in the picture for the grass, burns, water, trees,
  antelope, kites, flames, smoke, rain, lightning, lilies, night, bubbles and a leader's ring,
  mostly where a twin of the world says that they are. They also read the tally and the card.

Nothing checks the shadows, the embers, the followers' threads, the gait or a pinch. The picture
has only been seen on Chromium's software GPU, so its frame rate on a real one is unmeasured.

### Where the brief was silent

- Grazing isn't traveling. An animal looks for food within six cells, so it may wander onto a burn
  beside it without having seen the smoke. It also runs from flames, wherever that takes it.
- A follower goes when its leader does, even if it would have waited longer itself.
- Antelope wade through water, and are never born, burned or starved. Trees and kites are scenery.
- The grass that stands at the start counts as grown, and the first lawns count as eaten.

## The code

It's all in site/src, and each folder only uses those above it.

| | |
|-|-|
| rules/ | The proved rules: grass, fire, minds and diet |
| plain/ | The simulation, which needs no GPU. Start with world.stet. It proposes sparks, bites and journeys, and the rules decide |
| draw/ | The shaders. Start with painter.stet. There are no images, since each shape is cut out of a quad |
| page/ | The controls and panels, which app.stet puts together |

The page uses Stet's look, icons, dialog, toasts, tooltips, shortcuts and gestures, and the zoom
rules and buttons of extra/zoomable. It leaves out the `Zoomable` view itself, since that would
enlarge the canvas's pixels and take the drags that light fires. The tally is a few labeled figures
and not a table, so it doesn't use extra/data_table.
