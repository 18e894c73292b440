# Reviews

## 2027-01-08, a second look

This one looked where the review below didn't: touch, short windows, the sound, the spade's keys on steep mud, and boats at rest. The code hasn't changed since, so that review's three bugs are still open. Places and heights are measured as they are there, and each case starts with nothing saved.

### Bugs, worst first

All four were seen in the built page, in Chromium. The phones were its emulated touch screens.

**1. On a long phone held sideways, the page can't be scrolled, so no button can be reached.**

- Input: open the page on a touch screen with a window of 915 by 330 pixels, which is a 20:9 phone less the browser's bars. Swipe up from the foot of the screen.
- Right answer: there's some way down to the toolbar and the boats' buttons. The page itself says "Turn your phone sideways for a bigger harbor".
- What it did: the picture filled the window, and no swipe scrolled it, in the middle or at either edge. The one in the middle built a 7.5 m dam and saved it, with Undo out of reach. It's the same at 932 by 330 and 844 by 300. At 844 by 340, a strip under the picture still scrolls.

**2. On a steep slope, W takes mud away, and can breach a pool.** This needs no second tab.

- Input: in Old Harbor, blow a gale east for 6 s, wait a minute and press C. At 14.3 m, drag the mud from 3 m down to 0.3 m, wait 3 s and press C. Pip's pool reads 6.52 m. Rest the pointer on the mud at 12.7 m, and press W.
- Right answer: the mud rises there, and the pool keeps its 6.52 m. Help calls W "Heap the mud up", and S is the key that digs.
- What it did: it cut Pip's bank, nearly 3 m away, from 6.55 m to 6.50 m, and the pool drained to 6.42 m. Undo brought back the bank, but not the water.
- With the keys alone: in Deep Dock, press W 12 times, D 5 times and then W. That last press lowers 15 columns by up to 39 cm, and takes away more mud than it adds.

**3. On stilled water, a boat's row can flicker between "afloat" and "aground" without end.**

- Input: in Old Harbor, at 8 m, drag the mud from 5.5 m up to 7 m. Wait 10 s, press C, and wait 10 s more.
- Right answer: Pip reads one or the other. README says that after a press each boat "rights herself, or settles on the mud", and that boats "come to rest when the water does".
- What it did: her row changed between "afloat" and "aground, tilted 0°" 36 times a second. It was still flickering two minutes later, and after a reload.
- Marigold does the same in The Saltings, after a press at 17 m and a height of 0.5 m, 10 s and C. In the model, 11 of 2,340 single presses of the spade left a boat's state flickering 20 s after stilling.

**4. In a short window, Help opens scrolled to its end.**

- Input: press Help in a window of 844 by 340 pixels, or 390 by 664.
- Right answer: it opens at "How to play", and how to blow and dig.
- What it did: at 844 by 340 it showed only the last keyboard shortcuts and Close, on a screen with no keyboard. At 390 by 664 the title, "Drag the sky" and "Drag the mud" were out of sight above. On a laptop's 1366 by 650, the title and most of "Drag the sky" were. Scrolling up finds them.

### For the owner to decide

- **Should a rise of a few millimeters stop a haul?** README says that a boat is hauled "along the level", and also that she can lodge. In Deep Dock, 1280 pixels wide, drag the mud at 20 m from 1 m up to 9 m, and on to 34 m, three pixels at a time. Wait 10 s, press C and cast off Marigold. The top looks dead level, and is from 7.497 m to 7.500 m, but neither her buttons nor a drag move her at all, either way. With three other drags of that top, she went 25 cm at most.
- **Should a pool that overflows in a calm stop at its brim?** It goes on running over the bank after its level is below it, and ends 4 cm to 9 cm too low. In bug 2, Pip's pool ran for 8 s and ended 7.5 cm under its bank. README's "only the water that stands above a bank can cross it" is true of each step, but a reader would expect a full pool.
- **Should Undo go back more than 200 steps, or README say that it doesn't?** Each W or S is a step, and so is each repeat of a held key. I built a dam, pressed Reset, and pressed W and S 100 times each. Undo then ran out before it got back to the dam.

### What else I tried, and found no bug in

- **In the model, 600 random games** of digging, gales and hauling. None panicked. After five minutes of calm the water had a period, and as many tags as stilling it gave. No boat lay tilted while afloat, or went on moving by more than 3 cm.
- **In 1,000 games, a button's haul** from rest in open water always went a meter, to within 20 cm. In gales to and fro, a boat can be a meter or so beyond her line's reach, which README allows, since a line gives.
- **The sound,** by measuring its output. It grows with the wind, didn't clip in a gale, and is silent in a pause or when it's off. I didn't listen to it.
- **The page:** blowing and hauling by touch, a second finger during a haul, turning the phone, dark mode, a window 3440 pixels wide, keys while Help is open or after Undo is disabled, a capital P, leaving and coming Back, a logbook that's cut short, and a browser that blocks its store altogether.
- I didn't try a real phone or another browser.

## 2027-01-08, after "Still the water at a press"

Places are in meters from the picture's west edge, and heights from its foot. Each case starts with nothing saved.

### Bugs, worst first

All three were seen in the built page, in Chromium.

**1. In a tab that's behind another, W can dig and S can heap, by meters.**

- Input: choose Deep Dock, and open a second tab. In the first, drag the mud at 24.1 m from 1 m up to 7.5 m, and wait for the dam. In the second, press W, "Heap the mud up".
- Right answer: the dam stays at 7.5 m. README says that a tab "first catches up" when it's touched, and W never lowers the mud.
- What it did: it cut the dam down to 2.0 m, and saved that. Undo in the second tab brings the dam back, but only until a reload.
- S goes wrong the other way. Open the second tab while the dam stands, and undo the dam in the first. S, "Dig the mud out", in the second then raises the mud from 1.5 m to 7.0 m, where it should lower it to 1.0 m.

**2. A visit or a reload just after stilling flings the moored boats across their berths.**

- Input: in Deep Dock, press "Blow west", wait 3 s and press C. At once choose The Bar and then Deep Dock, or reload.
- Right answer: what happens if you stay. Pip is drawn in from 5.77 m to 6.21 m, and Curlew from 14.63 m to 14.81 m. README says that a stretched line "draws her in gently, and only until it's slack", that no time passes while you're away, and that the boats "lie where you left them, at rest".
- What it did: on flat water with no wind, Pip ended between 7.2 m and 7.4 m, and Curlew between 15.6 m and 15.8 m. Stepped through in the model, Pip reached 2.7 m/s and got as far as 7.66 m. The last closing note mentions the reload, but README doesn't.

**3. C does nothing while the keyboard is blowing a breeze.**

- Input: in Deep Dock, hold Shift and →, wait 3 s, and press C while still holding them.
- Right answer: the water is stilled and the wind reads "Calm", as in the ticket's case 7. The ticket says that an arrow that's still held has to be pressed again, and Shift with an arrow is the way that Help gives to blow a breeze.
- What it did: nothing. Two seconds later the wind still read "Fresh breeze, 12 kn →", and the staffs read 5.65 m and 6.54 m. P is ignored in the same way.

### For the owner to decide

README names both of these, and I tried each.

- **Should a press of C in one tab cost its chart, its rhythm or its Undo because of another?** Time Deep Dock's 12.0 s. In a second tab, choose The Bar and then Deep Dock, and close it. C in the first tab now wipes the chart and the rhythm. If the second tab also dug, Undo is emptied. Catching up does that, but the ticket says that a press keeps all three.
- **Should the page warn when it can't save?** With the browser's store full, I built a dam and reloaded. The dam was gone, and nothing had said that it wasn't being saved.

### What else I tried, and found no bug in

- **Random play in the model, 2,400 games,** with digging, gales, hauling and stilling. None panicked. In 1,000 of them I checked the stilled harbor without the claims: no water was lost, it lay flat, the tags matched it, no hull's corner was in the mud, and a second press or a visit changed no column. In 500, play never left a harbor or boats that a reload would refuse. In 600, no long haul left a boat more than 12 cm higher on the mud. In 300, unstilled water had settled after 400 s.
- **The page:** a saved harbor that's cut short, has a huge number, has its boats out of order or has all its water in one column; all the mud heaped to 7.5 m; Reset twice and then Undo; a drag that's let go outside the picture; Help while an arrow is held; and windows from 320 to 1280 pixels wide.
- **README's other gaps** are as it says. The dug Saltings reads 21.5 s and earns "Slow the rhythm", which the owner has accepted. Curlew lodges on a dam under her keel. Stilling left a rhythm on show that was over 8% from the new water's in 12 of 600 dammed harbors. In the one that I followed on the page, the next wind withdrew it.
- I didn't listen to the sound, or try touch or another browser.
