# Reviews

## 2027-01-08, of 4c3a454 (after "Put a kept letter back")

I drove the page in Chromium, on its software GPU, by mouse, keys and emulated touch, from 320 to 1920 px wide. Half-eaten letters came from saves that I prepared. I tried putting back into a box of seven to twelve, Post straight afterward, swiping a full album, and drags that end on the toolbar, under Help or with two buttons down. I reloaded straight after keeping and putting back, opened two tabs, killed the browser, and gave it five kinds of damaged save. In 243 random steps on the page, each of ten letters went back cell for cell, with every snail as it was. Three runs of the rules alone, each of about 100 minutes of random play, had no panic and no save turned away. I saw no proved rule broken.

### Bugs

**1. After a crash, switching tabs while the page loads loses the last save, with no warning.**

- Input: play for 80 seconds, keep the letter to Lady Burdock, and play for 15 more. Kill the browser with SIGKILL, and start it again. Open the page, switch to another tab 150 to 300 ms later, and switch back.
- Right: the album has that letter. README.md says that keeping saves at once, and that "after a crash, the last save comes back a moment after the page opens".
- Seen: the album says "No lace yet". The mailbox is about 35 seconds older than the last save, with the letter in the box again, where the postman can take it. Nothing is said, and a reload doesn't bring the last save back. That happened in all six tries at those delays. With no switch, or one at 100 or 500 ms, the letter was in the album.

**2. A double click on Put back can put the letter straight back in the album.** This is a small one, and loses nothing.

- Input: a window 1920 by 1080, or 1440 by 900, with three kept letters. Keep is chosen, as it is after keeping one. Open the album, turn to the second letter, and double-click Put back, with 100 ms between the clicks.
- Right: the letter lies in the middle of the box, as after one click. The viewer only aimed at Put back.
- Seen: the second click counts as a tap with Keep on the box. The page says both "The letter to Miss Edith Plumb is back in the box" and "The letter to Miss Edith Plumb is in your album". The box is as it was, and the letter is now first in the album. At 1366 by 768 the click hit another letter, and gave "That letter is 41% eaten".

### For the owner to decide

- **Should the postman be able to take a letter that has only just been put back?** With seven in the box, I put back two and pressed P. He took the first for good, since only the last is spared, and they're likely to be the most eaten. That follows the ticket, and Help says so, but it's an easy way to lose lace.
- **Should one fault in a save cost the whole album?** A save with 47 snails and twelve sound kept letters gave a first visit. Its text is set aside, but the page offers no way to get it back. When I had also filled the site's storage with 4.6 MB of other text, it wasn't set aside at all, and the next save replaced it.
- **Should an older tab save again once the newer one is closed?** It doesn't, and still says "open in a newer tab". A letter that I put back there was in the album again after a reload, and Start over was undone too.
