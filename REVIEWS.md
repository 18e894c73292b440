# Reviews

## 2027-01-08, after "Still the water at a press"

Places are in meters from the picture's west edge, and heights from its foot. Each case starts with nothing saved.

### Bugs, worst first

All three were seen in the built page, in Chromium.

**1. In a tab that's behind another, W can dig and S can heap, by meters.**

- Input: choose Deep Dock, and open a second tab. In the first, drag the mud at 24.1 m from 1 m up to 7.5 m, and wait for the dam. In the second, press W, "Heap the mud up".
- Right answer: the dam stays at 7.5 m. README says that a tab "first catches up" when it's touched, and W never lowers the mud.
- What it did: it cut the dam down to 2.0 m, and saved that. Undo in the second tab brings the dam back, but only until a reload.
- S goes wrong the other way. Open the second tab while the dam stands, and undo the dam in the first. S, "Dig the mud out", in the second then raises the mud from 1.5 m to 7.0 m, where it should lower it to 1.0 m.

**2. A visit or a reload just after stilling flings the moored boats across their berths.**

- Input: in Deep Dock, press "Blow west", wait 3 s and press C. At once choose The Bar and then Deep Dock, or reload.
- Right answer: what happens if you stay. Pip is drawn in from 5.77 m to 6.21 m, and Curlew from 14.63 m to 14.81 m. README says that a stretched line "draws her in gently, and only until it's slack", that no time passes while you're away, and that the boats "lie where you left them, at rest".
- What it did: on flat water with no wind, Pip ended between 7.2 m and 7.4 m, and Curlew between 15.6 m and 15.8 m. Stepped through in the model, Pip reached 2.7 m/s and got as far as 7.66 m. The last closing note mentions the reload, but README doesn't.

**3. C does nothing while the keyboard is blowing a breeze.**

- Input: in Deep Dock, hold Shift and →, wait 3 s, and press C while still holding them.
- Right answer: the water is stilled and the wind reads "Calm", as in the ticket's case 7. The ticket says that an arrow that's still held has to be pressed again, and Shift with an arrow is the way that Help gives to blow a breeze.
- What it did: nothing. Two seconds later the wind still read "Fresh breeze, 12 kn →", and the staffs read 5.65 m and 6.54 m. P is ignored in the same way.

### For the owner to decide

README names both of these, and I tried each.

- **Should a press of C in one tab cost its chart, its rhythm or its Undo because of another?** Time Deep Dock's 12.0 s. In a second tab, choose The Bar and then Deep Dock, and close it. C in the first tab now wipes the chart and the rhythm. If the second tab also dug, Undo is emptied. Catching up does that, but the ticket says that a press keeps all three.
- **Should the page warn when it can't save?** With the browser's store full, I built a dam and reloaded. The dam was gone, and nothing had said that it wasn't being saved.

### What else I tried, and found no bug in

- **Random play in the model, 2,400 games,** with digging, gales, hauling and stilling. None panicked. In 1,000 of them I checked the stilled harbor without the claims: no water was lost, it lay flat, the tags matched it, no hull's corner was in the mud, and a second press or a visit changed no column. In 500, play never left a harbor or boats that a reload would refuse. In 600, no long haul left a boat more than 12 cm higher on the mud. In 300, unstilled water had settled after 400 s.
- **The page:** a saved harbor that's cut short, has a huge number, has its boats out of order or has all its water in one column; all the mud heaped to 7.5 m; Reset twice and then Undo; a drag that's let go outside the picture; Help while an arrow is held; and windows from 320 to 1280 pixels wide.
- **README's other gaps** are as it says. The dug Saltings reads 21.5 s and earns "Slow the rhythm", which the owner has accepted. Curlew lodges on a dam under her keel. Stilling left a rhythm on show that was over 8% from the new water's in 12 of 600 dammed harbors. In the one that I followed on the page, the next wind withdrew it.
- I didn't listen to the sound, or try touch or another browser.
