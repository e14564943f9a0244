# Reviews

## 2027-01-08, at 4ebf21a

Two bugs, both seen in the built page in Chromium. A setting is written as height/tilt, and each case starts from the Check-in hall.

### Bugs, worst first

**1. In inches, a choice is called off the mount while the mount lists its hole, and the answer changes.**

- **Input:** choose 110 cm/20°, and switch to inches. The answer is "Mount it 43.31 in high, tilted 20°". Enter `39.37 to 47.25 by 1.97` as the hole heights. The field then reads `39.37, 41.34, 43.31, 45.28, 47.25`.
- **Right answer:** still 43.31 in/20°, with "You chose this one." The hole is listed, and passes. The ticket says "We shouldn't have to choose again after editing the plan or switching units", and README.md says that the choice is the answer as soon as it's on the mount and passes. `41.34 to 45.28 by 1.97` does keep it.
- **What it did:** "Mount it 41.34 in high, tilted 20°", and "Your choice, 43.31 in high, tilted 20°, isn't on this mount." So the installer gets another hole, for a reason that the field contradicts.
- **The same happens** if you delete `43.31` from the hall's list, press Enter, and type it back. The field reads just as it did, and the choice doesn't return. It also happens to a mount that was entered in inches: enter `39.125 to 47.125 by 2`, choose 43.13 in/20°, enter `41`, and then put back the list that the field had shown.

**2. Where the map is below the side view, a click on one of its dots tries a different setting.**

- **Input:** in a window of 960 by 1000, with a mouse, scroll until the whole map has just come into view, with the sliders' results still above it. Click the dot at 120/30°, and then the filled dot at 110/20°, holding the mouse still for each click.
- **Right answer:** 120/30°, and then 110/20° with "Suits everyone", ready to be chosen. README.md says that a click tries a setting, and that the filled dots are the ones that you can choose.
- **What it did:** the map jumped during each click. It tried 125/30°, and then 100/20° with "Leaves out Jonas". From a fresh page, one click on 115/20° tries 118.5/20°, "Not on this mount".
- It also happens at 600 by 900. It doesn't in two columns, or once the page is scrolled past the side view's panel. On a phone of 390 by 800 a tap picks the right dot, but the map then jumps by as much as 280 pixels.

### For the owner to decide

- **In inches, the height slider can't be dragged to any of the hall's holes.** It goes from 43 to 43.5, and misses 43.31. On a phone, which has no arrow keys, no tap along it enabled "Use this setting". That leaves the map's dots, which are about 4 pixels wide there.
- **The page's own pick can't be chosen while it's the answer.** Try 110/20°, and set the light's distance to 60. That makes it the pick, and the button goes. Set the distance back to 90, and the answer is 105/20°. The ticket asks for this, but a team can't pin a setting that it already agrees with.
- **A way can say that nothing helps where something does.** Set the shelf's depth to 30, the viewing limit to 48°, the light's distance to 150 and its width to 120. The page says "No depth from 29 cm down to 0 cm helps", yet at 29.5 cm, 110/10° passes. README.md says that only whole steps are tried, and the page doesn't.
- **If the browser's storage is full, opening an example loses the open plan.** With storage filled by hand, set the width to 30, and open "A high ceiling". The page says "Your changes couldn't be saved on this device", but the example is saved over the plan. After a reload, there's no Undo and no Earlier plans.
- **Earlier plans doesn't show a plan's choice.** The hall with 110/20° and the hall with 120/10° differ there only by number and date, and removing the wrong one can't be undone.
- **Knee room isn't checked,** as the page's footnote says. With the shelf 45 cm high, it still says that everyone can use 105/20°, including Maya, who is seated.

### Also tried, with nothing wrong

- 500 random plans as links, a third of them from all over the limits and half with a choice, against a separate model written for this review. It left out 94 with a margin too near zero to judge. The rest agreed on the answer, the count and the names, as did the ways in the 157 where they were compared. Nothing panicked.
- Twelve travelers on a 60 by 60 mount. It opens in 0.4 seconds, and has its ways by 0.7.
- Double clicks on Use this setting, Apply and Remove; pressing a button straight after typing; dragging the light out of the window with a choice; Undo, Back, a second tab, 500 earlier plans, and printing.
- Blank, repeated and emoji names, and ones with `%41`, `#` and `<b>`, each through a link. Numbers such as `nan`, `1e400` and `34,5`, and 61 stops.
- The thin band of glare that README.md says the map may miss. On an 8 by 5 cm screen, one of 900 sampled settings was green though 0.3° into the glare, and trying it gave the right verdict.

## 2027-01-08, a second review, at f0bf481

Four bugs, all seen in the built page in Chromium. The program hasn't changed since the review above, and its two bugs aren't repeated here. Link A is the Check-in hall with 110/20° chosen, and link B is the hall with 120/10° chosen, each from Copy link.

### Bugs, worst first

**1. With two links open in two tabs, the first tab gives the second link's answer.**

- **Input:** in a browser with nothing saved, open link A in a background tab, and link B in another two seconds later, as an installer might from a list of kiosks. Then look at A's tab.
- **Right answer:** "Mount it 110 cm high, tilted 20°", or else a notice that this is no longer that link's plan. The ticket says "Whoever opens our link gets the same answer as we do."
- **What it did:** "Mount it 120 cm high, tilted 10°", with "You chose this one.", and for a moment "Opened the link's plan." Nothing says that another tab replaced it, and a reload gives the same. A's plan is under Earlier plans.
- It's the same if A's tab was read before B was opened. sharing.tests expects a tab to follow a link that's opened in another, so one plan for all tabs is deliberate, but README.md doesn't say so.

**2. A damaged link that's opened in a background tab gives another plan's answer, with no warning left to see.**

- **Input:** open link A, and leave the page. Cut the last 30 of link B's 946 characters, and open it in a background tab. Look at that tab ten seconds later.
- **Right answer:** "That link is damaged, so the plan hasn't changed." README.md says that such a link is refused with a message.
- **What it did:** "Mount it 110 cm high, tilted 20°", with "You chose this one." The message came and went while the tab was hidden, and the address no longer has the link. With nothing saved, it gives the example's 105/20°, and doesn't say that it's an example. In a tab that's in front, the message lasts five seconds.

**3. A click on the map straight after typing tries a setting far from the dot, in two columns too.**

- **Input:** in a window of 1440 by 900, open "A deep bag shelf". Type `22` as the shelf's depth, don't press Enter, and click the dot at 110/20°, holding the mouse still.
- **Right answer:** 110/20°, with "Suits everyone", as it gives after Enter. README.md says that a click tries a setting.
- **What it did:** the map moved during the click, and it tried 85/20°, with "Not on this mount" and "Leaves out Maya, Lin and Jonas". From the hall, typing `36` and clicking the same dot tries 135/20°. It's like bug 2 of the review above, which didn't happen in two columns.

**4. When two links are opened at once, one of their plans is often neither open nor under Earlier plans.**

- **Input:** set the hall's width to 30. Open links A and B in two new tabs at the same moment, as opening a folder of bookmarks would.
- **Right answer:** one link's plan is open, and Earlier plans has the other and the 30 cm plan. README.md says that a plan that a link replaces is kept there.
- **What it did:** in 5 of 8 tries, Earlier plans had only the 30 cm plan, so the other link had to be opened again. The user's own plan was never lost, and with 0.1 seconds or more between the links, nothing was in 24 tries.

### For the owner to decide

- **Decimal commas in a list with no spaces make up stops.** `0,7,5,15,22,5`, meant as 0, 7.5, 15 and 22.5, becomes `0, 5, 7, 15, 22`. The field does show that. `0, 7,5, 15` is refused as unclear, and so is a plain `100,110`, though `100,110,120` is read.

### Also tried, with nothing wrong

- **The map and the table,** for 600 random plans, a third of them far from the usual sizes, against a separate model. The table's margins all agreed to within 0.2. Of 90,000 points between the mount's settings, none was green that fails by over 0.3. Two were striped for glare though up to 1° clear of it, one of them in a narrow green band that was drawn only in part.
- **The 2,191 edges of those maps.** A few that are only some pixels long, at a corner or the map's border, are given a direction that's off. Changing any one of six figures in the hall gave no such edge.
- **700 random steps in one session:** edits in both units, adding and removing travelers, examples, earlier plans, choosing, Apply, dragging the light, reloads, Undo and Redo. The answer agreed with the model, and Undo and Redo gave back the exact plan.
- **The browser:** storage that's blocked, a saved plan that's cut short, going offline before the ways are found, and coming Back to the page after another tab has edited the plan.
- **Input:** typing without Enter and then using the menus, the tabs, the units or Copy link, by mouse and by touch. Scrolling and pinching from the light, a slider's Home and End, and names of only invisible spaces. A phone 320 pixels wide, in dark mode, with a name of 24 letters.
