# Reviews

## 2027-01-09, after embers (0618894)

**I found no bug.** Places are in cells, across and down.

What I tried:
- **The plain.** Forty seeds for an hour left alone, forty with random torch drags, showers and lightning
  toggles, ten with lightning off, one for 27 hours, and seeds that are zero, negative or huge.
  Nothing panicked. The warden and the books of grass held on twelve more busy runs.
- **Embers.** I checked 1,990 spot fires on 30 seeds from outside. Each came from an ember that was
  thrown 21 ticks before by a burn under 20 seconds old, and joined that burn. None flew over short
  ground, though I didn't check flights that pass exactly through a corner.
- **The page, in Chromium.** Touching twice, changing tools in a drag, opening the help with a mouse or
  finger down, holding Enter, a right click, a hidden tab, a lost GPU, odd seeds in the address, and
  windows from 1 by 1 up. I looked at pictures by day and night, close up, and at double density.

### For the owner to decide

An owner could have wanted each of these, but a viewer may be surprised. All are on seed 7.

1. **Watch can hardly be asked about a lawn that has a herd on it.** A touch picks any animal within
   four cells, at any zoom. On opening, the middles of 1,606 of the 1,646 cells of old lawn pick an
   animal, and give no message. At 1280 by 800 and the closest zoom, that reach is 200 pixels, so a
   touch on empty clover opens a gazelle's card. A viewer who's making an old lawn can't easily see how
   near it is.
2. **Rain on a burn hurries only some of the animals that see it.** It has to fall within nine cells of
   the one flame that each happened to notice, and a burn is about 30 cells across. On opening, 14
   animals remember the first burn. A shower on its ash at (52, 34) is in sight of them all, and
   hurries one. At (46, 24), near its middle, it hurries eight. README.md gives the nine cells under
   "Proved", but its opening says that animals that see rain fall on a burn go there sooner.
3. **An ember doesn't jump short ground,** as README.md says, and the ticket didn't ask for that. In
   twenty minutes left alone, 84 of the 243 embers that came down on unlit fuel lit nothing. They're
   drawn like the rest.
4. **A double click on "Back to the plain" sets a fire.** At 768 by 480, the first click closes the help,
   and the second lights the grass that was under the button and spends a match.
5. **A slow pinch sets a fire,** as README.md warns. At 390 by 800, a finger that slides 12 pixels over
   gold grass and is joined 200 ms later spends a match.

## 2027-01-09, a second look (21a1915)

**I found one small bug, in the page's layout,** and none in the plain. I looked where the review above
didn't: at how the animals behave over hours, at seeds that the tests don't use, and at phones.

### The bug: on a small phone held sideways, the hint is printed over the card

- **Input.** Open seed 7 at 667 by 375, with a touch screen. Pause, choose Watch, and touch the impala at
  pixel (386, 94). Two seconds later, pinch to go twice as close, with fingers that go from (303, 112)
  and (363, 112) to (273, 112) and (393, 112). Wait three seconds.
- **The right answer.** The card can still be read. README.md says that Watch lets you "read what it
  knows and means to do", and both it and the hint invite the pinch. It lets the card run off the edge
  "in a window too short for both", but this one isn't. The card is 107 pixels high, and there are 150
  above the animal's ring.
- **What it did.** The card moves down behind the hint, and stays there. Its two sentences run from 263
  to 306 pixels down, and the hint from 257 to 303. So "Touch an animal to read its mind…" is printed
  over "It knows of no burn.", which can't be read.

It's the same at four times as close and at the closest zoom, and at 640 by 360. With time running at
the closest zoom, the card was behind the hint or the toolbar in 1,059 of 1,481 frames. The same steps
left it clear at 740 by 360, at 844 by 390, and on three upright phones.

### What else I tried

- **The animals.** Thirty-six runs of two hours: left alone, with lightning off, and with fires at the
  edges, beside herds, in one place or under rain. Nobody got stuck. The longest journey took 52 seconds,
  and the longest walk home 59. In twenty more runs, all 4,460 leaders ended within about five cells of
  the burn that they'd seen.
- **Other seeds.** The three figures in the ticket's case 7 held on each of seeds 200 to 299. Burning and
  watering a patch near a herd, as the help suggests, left at least 40 cells of old lawn in 73 of the 78
  runs where the match caught.
- **Embers at corners.** For every flight of up to five cells across and down, the path that's checked
  for firebreaks has each cell that the straight line crosses.
- **A long visit, in Chromium.** After 13 minutes of the plain's time, with hurrying, pausing, watching
  and resizing, the tally had just the figures that the same seed has outside the browser. Memory didn't
  grow in seven minutes of hurried, random play.
- **Input.** Pinches with one finger on a panel, a long press, turning the phone in a touch, a pen, a
  shaky click, two mouse buttons at once, Caps Lock, the Tab order, and keys after the focused button has
  gone. On opening, no button is covered in any of 17 windows from 320 by 568 up.

All touches were simulated, and the GPU was Chromium's software one.

### For the owner to decide

All are on seed 7.

1. **If the page misses a mouse button's release, just moving the mouse sets a fire.** At 1280 by 800,
   press on the lawn at pixel (720, 560), and then move to (720, 710) with no button down and no release
   sent. A match is spent. I could only simulate that, so I don't call it a bug. Ctrl-click on a Mac opens
   a menu that may take the release, and is worth trying by hand.
2. **Holding P, H, Z or T flips its switch at each repeat of the key,** so a long press of P may leave
   the plain running.
3. **A pinch with both fingers on the card enlarges the whole page,** and not the plain. At 390 by 800
   one pinch made it five times as large, with the toolbar out of sight. A pinch the other way undid it.
4. **Without WebGPU, the empty page still answers clicks.** At 900 by 500, one at pixel (500, 400) gets
   "There's too little fuel there. Try the gold grass."
