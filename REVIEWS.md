# Reviews

## 2027-01-09, after embers (0618894)

**I found no bug.** Places are in cells, across and down.

What I tried:
- **The plain.** Forty seeds for an hour left alone, forty with random torch drags, showers and lightning
  toggles, ten with lightning off, one for 27 hours, and seeds that are zero, negative or huge.
  Nothing panicked. The warden and the books of grass held on twelve more busy runs.
- **Embers.** I checked 1,990 spot fires on 30 seeds from outside. Each came from an ember that was
  thrown 21 ticks before by a burn under 20 seconds old, and joined that burn. None flew over short
  ground, though I didn't check flights that pass exactly through a corner.
- **The page, in Chromium.** Touching twice, changing tools in a drag, opening the help with a mouse or
  finger down, holding Enter, a right click, a hidden tab, a lost GPU, odd seeds in the address, and
  windows from 1 by 1 up. I looked at pictures by day and night, close up, and at double density.

### For the owner to decide

An owner could have wanted each of these, but a viewer may be surprised. All are on seed 7.

1. **Watch can hardly be asked about a lawn that has a herd on it.** A touch picks any animal within
   four cells, at any zoom. On opening, the middles of 1,606 of the 1,646 cells of old lawn pick an
   animal, and give no message. At 1280 by 800 and the closest zoom, that reach is 200 pixels, so a
   touch on empty clover opens a gazelle's card. A viewer who's making an old lawn can't easily see how
   near it is.
2. **Rain on a burn hurries only some of the animals that see it.** It has to fall within nine cells of
   the one flame that each happened to notice, and a burn is about 30 cells across. On opening, 14
   animals remember the first burn. A shower on its ash at (52, 34) is in sight of them all, and
   hurries one. At (46, 24), near its middle, it hurries eight. README.md gives the nine cells under
   "Proved", but its opening says that animals that see rain fall on a burn go there sooner.
3. **An ember doesn't jump short ground,** as README.md says, and the ticket didn't ask for that. In
   twenty minutes left alone, 84 of the 243 embers that came down on unlit fuel lit nothing. They're
   drawn like the rest.
4. **A double click on "Back to the plain" sets a fire.** At 768 by 480, the first click closes the help,
   and the second lights the grass that was under the button and spends a match.
5. **A slow pinch sets a fire,** as README.md warns. At 390 by 800, a finger that slides 12 pixels over
   gold grass and is joined 200 ms later spends a match.
