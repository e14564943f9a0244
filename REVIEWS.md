# Reviews

## 2027-01-08, at 4ebf21a

Two bugs, both seen in the built page in Chromium. A setting is written as height/tilt, and each case starts from the Check-in hall.

### Bugs, worst first

**1. In inches, a choice is called off the mount while the mount lists its hole, and the answer changes.**

- **Input:** choose 110 cm/20°, and switch to inches. The answer is "Mount it 43.31 in high, tilted 20°". Enter `39.37 to 47.25 by 1.97` as the hole heights. The field then reads `39.37, 41.34, 43.31, 45.28, 47.25`.
- **Right answer:** still 43.31 in/20°, with "You chose this one." The hole is listed, and passes. The ticket says "We shouldn't have to choose again after editing the plan or switching units", and README.md says that the choice is the answer as soon as it's on the mount and passes. `41.34 to 45.28 by 1.97` does keep it.
- **What it did:** "Mount it 41.34 in high, tilted 20°", and "Your choice, 43.31 in high, tilted 20°, isn't on this mount." So the installer gets another hole, for a reason that the field contradicts.
- **The same happens** if you delete `43.31` from the hall's list, press Enter, and type it back. The field reads just as it did, and the choice doesn't return. It also happens to a mount that was entered in inches: enter `39.125 to 47.125 by 2`, choose 43.13 in/20°, enter `41`, and then put back the list that the field had shown.

**2. Where the map is below the side view, a click on one of its dots tries a different setting.**

- **Input:** in a window of 960 by 1000, with a mouse, scroll until the whole map has just come into view, with the sliders' results still above it. Click the dot at 120/30°, and then the filled dot at 110/20°, holding the mouse still for each click.
- **Right answer:** 120/30°, and then 110/20° with "Suits everyone", ready to be chosen. README.md says that a click tries a setting, and that the filled dots are the ones that you can choose.
- **What it did:** the map jumped during each click. It tried 125/30°, and then 100/20° with "Leaves out Jonas". From a fresh page, one click on 115/20° tries 118.5/20°, "Not on this mount".
- It also happens at 600 by 900. It doesn't in two columns, or once the page is scrolled past the side view's panel. On a phone of 390 by 800 a tap picks the right dot, but the map then jumps by as much as 280 pixels.

### For the owner to decide

- **In inches, the height slider can't be dragged to any of the hall's holes.** It goes from 43 to 43.5, and misses 43.31. On a phone, which has no arrow keys, no tap along it enabled "Use this setting". That leaves the map's dots, which are about 4 pixels wide there.
- **The page's own pick can't be chosen while it's the answer.** Try 110/20°, and set the light's distance to 60. That makes it the pick, and the button goes. Set the distance back to 90, and the answer is 105/20°. The ticket asks for this, but a team can't pin a setting that it already agrees with.
- **A way can say that nothing helps where something does.** Set the shelf's depth to 30, the viewing limit to 48°, the light's distance to 150 and its width to 120. The page says "No depth from 29 cm down to 0 cm helps", yet at 29.5 cm, 110/10° passes. README.md says that only whole steps are tried, and the page doesn't.
- **If the browser's storage is full, opening an example loses the open plan.** With storage filled by hand, set the width to 30, and open "A high ceiling". The page says "Your changes couldn't be saved on this device", but the example is saved over the plan. After a reload, there's no Undo and no Earlier plans.
- **Earlier plans doesn't show a plan's choice.** The hall with 110/20° and the hall with 120/10° differ there only by number and date, and removing the wrong one can't be undone.
- **Knee room isn't checked,** as the page's footnote says. With the shelf 45 cm high, it still says that everyone can use 105/20°, including Maya, who is seated.

### Also tried, with nothing wrong

- 500 random plans as links, a third of them from all over the limits and half with a choice, against a separate model written for this review. It left out 94 with a margin too near zero to judge. The rest agreed on the answer, the count and the names, as did the ways in the 157 where they were compared. Nothing panicked.
- Twelve travelers on a 60 by 60 mount. It opens in 0.4 seconds, and has its ways by 0.7.
- Double clicks on Use this setting, Apply and Remove; pressing a button straight after typing; dragging the light out of the window with a choice; Undo, Back, a second tab, 500 earlier plans, and printing.
- Blank, repeated and emoji names, and ones with `%41`, `#` and `<b>`, each through a link. Numbers such as `nan`, `1e400` and `34,5`, and 61 stops.
- The thin band of glare that README.md says the map may miss. On an 8 by 5 cm screen, one of 900 sampled settings was green though 0.3° into the glare, and trying it gave the right verdict.
