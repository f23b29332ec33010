# Reviews

## 2027-01-08, of 4c3a454 (after "Put a kept letter back")

I drove the page in Chromium, on its software GPU, by mouse, keys and emulated touch, from 320 to 1920 px wide. Half-eaten letters came from saves that I prepared. I tried putting back into a box of seven to twelve, Post straight afterward, swiping a full album, and drags that end on the toolbar, under Help or with two buttons down. I reloaded straight after keeping and putting back, opened two tabs, killed the browser, and gave it five kinds of damaged save. In 243 random steps on the page, each of ten letters went back cell for cell, with every snail as it was. Three runs of the rules alone, each of about 100 minutes of random play, had no panic and no save turned away. I saw no proved rule broken.

### Bugs

**1. After a crash, switching tabs while the page loads loses the last save, with no warning.**

- Input: play for 80 seconds, keep the letter to Lady Burdock, and play for 15 more. Kill the browser with SIGKILL, and start it again. Open the page, switch to another tab 150 to 300 ms later, and switch back.
- Right: the album has that letter. README.md says that keeping saves at once, and that "after a crash, the last save comes back a moment after the page opens".
- Seen: the album says "No lace yet". The mailbox is about 35 seconds older than the last save, with the letter in the box again, where the postman can take it. Nothing is said, and a reload doesn't bring the last save back. That happened in all six tries at those delays. With no switch, or one at 100 or 500 ms, the letter was in the album.

**2. A double click on Put back can put the letter straight back in the album.** This is a small one, and loses nothing.

- Input: a window 1920 by 1080, or 1440 by 900, with three kept letters. Keep is chosen, as it is after keeping one. Open the album, turn to the second letter, and double-click Put back, with 100 ms between the clicks.
- Right: the letter lies in the middle of the box, as after one click. The viewer only aimed at Put back.
- Seen: the second click counts as a tap with Keep on the box. The page says both "The letter to Miss Edith Plumb is back in the box" and "The letter to Miss Edith Plumb is in your album". The box is as it was, and the letter is now first in the album. At 1366 by 768 the click hit another letter, and gave "That letter is 41% eaten".

### For the owner to decide

- **Should the postman be able to take a letter that has only just been put back?** With seven in the box, I put back two and pressed P. He took the first for good, since only the last is spared, and they're likely to be the most eaten. That follows the ticket, and Help says so, but it's an easy way to lose lace.
- **Should one fault in a save cost the whole album?** A save with 47 snails and twelve sound kept letters gave a first visit. Its text is set aside, but the page offers no way to get it back. When I had also filled the site's storage with 4.6 MB of other text, it wasn't set aside at all, and the next save replaced it.
- **Should an older tab save again once the newer one is closed?** It doesn't, and still says "open in a newer tab". A letter that I put back there was in the album again after a reload, and Start over was undone too.

## 2027-01-08, of 59845db (a second look at the same code)

I looked where the review above didn't, again in Chromium on its software GPU, with injected input. The two bugs above are still open, and I didn't retry them. Besides the cases below, these all went right:

- **The browser:** killing the GPU process during play, a few seconds with no GPU while a question was up, a crashed tab, Back, quitting straight after Put back, a clock set back a day, blocked storage, and site data cleared during play.
- **Input and layout:** a phone on its side, tablets, dark mode, windows from 1 to 4,400 px wide, the album by keys, wobbly taps, pinches whose fingers meet, and many refusals in a row. At 19 sizes, with three letters each, "Throw it away" never lay where Throw away had been, nor Post under Put back, where a double tap would hit them.
- **Long visits:** over 20 minutes of Hurry with a full album, with the draw calls skipped for speed, and 132 page turns. Memory and storage leveled off. In three hour-long runs of the rules alone, two of them with letters dragged about and into the walls, no awake snail stalled for 20 seconds or crawled after the same food for 90.

I saw no proved rule broken. Both of the new bugs are small, and neither loses saved work.

### Bugs

**1. After switching tabs during a drag, the letter follows the mouse with no button down.**

- Input: on a first visit at 1280 by 720, press on the yellow letter and drag it 30 px. Switch to another tab with the button still down, let go there, and switch back. Move the mouse across the box.
- Right: the letter stays where it was left, since the drag is over. README.md says that a letter is only in your hand while you hold it, by one finger or the main button.
- Seen: the letter followed the bare pointer for 194 mm, and only a click freed it. That happened in all three tries. In one I had only pressed, without dragging. That letter moved too, and became the last one dragged, which is the one that the postman spares. I switched tabs and moved the mouse through DevTools, and haven't tried a real mouse.

**2. If the GPU is lost while the album is open, the stamps go blank.**

- Input: on a first visit, open the album, kill Chromium's GPU process, and wait 20 seconds. That stands in for a driver's reset or a long sleep.
- Right: the sailboat, the tulip and the five empty outlines are drawn again, as the mailbox and the lace are. README.md says that the album shows the stamps that you've found.
- Seen: all seven places are blank, with "sailboat ×1" and "tulip ×1" under nothing, in all three tries. Closing the album and opening it again brings them back.

### For the owner to decide

- **Should a tap on the gold edge count as a tap on its letter?** The outer half of the edge, about 2 mm, lies outside the letter. With Lady Burdock's letter ready and on top of the heap, I tapped its gold edge there and was told "That letter is 0% eaten", about the letter below, with no word of a ready one. When that lower letter was ready too, it was kept instead. That follows README.md, but it's much like the confusion that the ticket describes.
