# Snails in the Mailbox

Somebody has left a village mailbox open, and 48 snails are grazing its letters into lace. A stride on dry paper costs a snail twelve times the water of one on fresh slime, so they borrow one another's trails, and roads grow up between the patches of glue. They rasp through each envelope's cover, its colored lining, the page inside and the back, and uncover the stamps that were tucked in. A snail that can't afford to go on seals itself in. Showers wake the sleepers, and the postman swaps the laciest letters for new ones.

    stet run    # serves it at http://127.0.0.1:8080, for a browser that has WebGPU

## What you can do

- **Tap** to drop water. It waters the snails that it touches, starting with the nearest sleeper, and is enough to wake one or two. The smell of wet paper tempts others. Wet glue tempts them most.
- **Drag a letter** to slide it through the heap. Its holes, its trails and its passengers go with it. When you let go, its glue tempts the snails nearby.
- **Sprinkle** lays a cheap wet path where you drag, and throws a spray if you flick.
- **Keep** takes the letter that you tap out of the box and into your album, once half of it has been eaten.
- **Album** shows the stamps that you've found and the lace that you've kept, with each letter's message. **Put back** gives a kept letter to the snails again.
- **Point at a snail** to see its name, its water, where it's going and the ground that it senses.
- **Scroll or pinch** to look closer. Two fingers, the right button or the arrow keys move the view.
- **Wake** drips on a sealed snail, **Post** sends for a letter, and **Hurry** goes four times as fast. **Help** lists their keys.

The keys work the toolbar and the view. It takes a pointer to shift or keep a letter, to sprinkle, to aim a drop or to watch a snail.

A press is over once the page is hidden, or its mouse moves with no button down. A letter is then let go where it lies, and sprinkling stops, as does moving the view or the album's lace. That's never a tap, a flick or a swipe.

When a click or tap closes the album or Help, another within half a second and 20 px of it does nothing to the mailbox, with any tool, or on Wake, Post or Hurry. A press that goes on to move farther is a drag as usual. All other taps count, however quick.

### Keeping a letter

- A tap with Keep takes the letter that Shift would take hold of there, even if other paper lies over part of it. It drops no water, and a drag only moves the view.
- It's refused if the postman has hold of the letter, or else if under half of what's edible has been eaten, or else if the album has twelve. You're told which, and nothing changes. A tap on the bare floor takes nothing.
- If it's refused as under half, and the tap is also inside the outline of a gold-edged letter below, you're told that a ready one is underneath, and to tap where it shows or shift the one on top.
- While Keep is chosen, each letter that's half eaten is edged in gold, unless the postman has it. That's so even if it's buried or the album is full. Choosing Keep in the middle of a drag lets go of the letter.
- Snails and drops stay where they are, on whatever lay below. The box may be emptied, and the postman calls as ever.

### The album

- Opening it lets go of any letter, and the mailbox stands still until it's closed.
- A letter's tucked-in stamp counts once, when it's uncovered, and stays yours whatever becomes of the letter. Keeping a letter doesn't uncover it. The first of each of the seven pictures is announced, except the two that a first visit begins with.
- Kept letters come newest first, one to a page, with their holes as they were, and no slime or damp. Buttons, a swipe or the arrow keys turn the pages. Those that the postman takes don't go in.
- If the GPU is lost, the album stays open at its page, and its stamps and lace are drawn again by themselves.
- Throwing a letter away and starting over both ask first, and leave the album open. Starting over gives a first visit's mailbox and album.

### Putting a letter back

- Put back doesn't ask first. The album closes, and you're told briefly. The other kept letters stay in their order.
- The letter lies straight in the middle of the box, on top of all the others, even one that the postman is bringing. It has the print and the holes that it had in the album, and no slime or damp.
- The paper slips under the snails and drops, as the postman's does. No snail is moved, woken or tempted by that, or loses any water.
- The postman never takes it, whatever you drag afterward, and after a reload too. Putting back doesn't change which letter was last dragged. Otherwise it's a letter like any other, and its stamp still counts only once.
- With nine or more in the box and none that he may take, his call passes with nothing taken or brought, and the next is due in 70 seconds. If you pressed Post, you're told why.
- The box has room for twelve, counting any that the postman has hold of. With twelve there, nothing changes, the album stays open at that letter, and you're told that the box is full.

### Coming back

- The browser keeps the album, each letter's place, turn, level and holes, each snail's place, water and seal, the weather, the last letter dragged, which letters were put back, and the postman's errand and next letter. Trails, damp and drops are gone, and no time has passed. The view, the tool and Hurry aren't kept.
- A save from a version that didn't record which letters were put back still loads, with none counted as put back.
- It's saved every five seconds of real time, on leaving, and at once on keeping, putting back, throwing away or starting over.
- If what was saved can't be read, or breaks a rule such as there being 48 snails, you get a first visit and are told. The unread text is set aside in the browser, under `mailbox.unread`, but only if the browser has room. If the browser won't save, you're told for as long as that lasts, and can play on.
- After a crash, the last save comes back a moment after the page opens, and takes the place of the older mailbox that shows until then. The page saves nothing until the browser has finished looking for it, however long that takes, so hiding, reloading or closing the page can't lose it.
- A save that falls due in that moment is made as soon as it's over, and you're told meanwhile. What you did in it is lost if you leave first, or if a later save comes back.
- Two limits remain. A crash can take a save that's still on its way to the disk. And if the browser can't read its own copy of the last save, or has no room to put it back, the page can't tell, and goes on from the older mailbox.
- Once a newer tab is opened, an older one stops saving and says so, until it's reloaded.
- On an upright phone the view starts close, and zooms out to the whole box.

## The rules

### Proved

`stet prove` proves these rules of the world. A *tick* is a sixtieth of a second there, and a *cell* is a square millimeter of a letter. Three gaps apply throughout:

- The page isn't proved. That your taps and drags reach the rules, and all that's drawn, said or stored, are only tested.
- It isn't proved that nothing panics.
- The rules on strides and mouthfuls are proved of one snail's turn. That each snail has one turn a tick is only tested.

#### Snails

- **No snail dries out or is lost.** There are always 48, and each has at least a tenth of its water. One seals itself in when its next stride, sniff or mouthful would take it below that, and never while it can afford a stride on dry ground.
- **A sealed snail doesn't crawl, eat or give way to a shove,** and gets no last stride or mouthful as it seals. It stays sealed until it has drunk its way back to 45%. Only a dragged letter moves it.
- **A snail takes the cheapest sensed route that ends nearer its food,** going by the ground as it is when it chooses. It keeps to that route, but chooses afresh after a shove, a ride or a temptation. While it has food in mind and such a route, it takes each stride that's due, or else seals up. The shape of the 45 routes, and how often a stride is due, are only tested.
- **A stride costs what the ground costs where it ends.** That's the ground that shows from above, so a buried trail is no help. No ground is free, none is cheaper than fresh slime, and dry ground costs at least ten times as much. Where slime and damp are laid, and that they dry up on every letter and the floor, are only tested.
- **A snail spends nothing on food that has gone.** It takes no stride or mouthful, and looks elsewhere.
- **A sniff always finds food if some lies exposed within 35 mm,** though it may miss a patch under 10 mm across. What it finds is always exposed food. Which food it picks, and that the snail then sets off, are only tested.
- **Letting go of a letter that you've moved tempts each awake snail within 35 mm of its exposed glue.** The snail at once has that glue in mind, unless it already wanted glue or damp food. Crumbs under 4 mm across may be missed. Buried glue tempts nobody, sealed snails don't change, and no snail is moved or loses water by it. That a tempted snail gets there is only tested.
- **What a snail sips from a drop is just what the drop loses.** Drops also dry up, and a shower's air waters every snail, so the total isn't fixed.

#### Letters

- **Only the top exposed layer is eaten.** A mouthful costs water and is within the snail's reach. It takes one layer from cells under the mouth, all on the letter that's on top at its middle. The middle cell always loses its layer, if that's edible. How fully the others do is only tested.
- **No layer grows back, and tough fibers are never eaten.** A cell only loses a layer where an awake, grazing snail can reach it with no paper in the way. A cell that's partly covered counts as exposed. Slime and rain take no paper.
- **Holes stay with their envelope,** however it's moved or turned. Neither a drag nor the postman changes any paper. That a letter turns by the right angle is only tested.
- **A dragged letter carries its passengers, and picks up no others.** At each step of a drag, the snails and landed drops on it keep exactly their places on it, unless a snail meets a wall. All others stay put. That this lasts through a whole drag, while the snails crawl about, and that the letter follows your finger, are only tested.
- **No letter leaves the box unless you keep it or the postman collects it.** He never starts on the letter in your hand, or on the last one that you dragged. Just holding a letter doesn't count as dragging it. That he takes one of the others, and which, is only tested.
- **A letter that has been put back only leaves the box if you keep it.** With nine or more in the box and none that he may take, the postman takes nothing and brings nothing.
- **The box never has more than twelve letters,** and once it has nine, the postman never adds to their number. Letters keep their order in the heap, and one that comes in goes on top.

#### The album, and coming back

- **Keep takes the top letter whose outline is under the tap, or refuses for the first reason that applies.** Just that letter leaves the box, and comes first in the album, cell for cell. No snail or drop changes. A refusal, or a tap on the bare floor, changes nothing.
- **A refusal as under half gives the percentage, rounded down,** and tells of a ready letter exactly when one lies lower down at that place. Both go by a running count of what's been eaten, as Keep itself does. That the count matches the holes is only tested.
- **A letter that's put back is the one that was in the album,** cell for cell. It lies straight in the middle, on top, with no slime or damp. No other letter, stamp, snail or drop changes, and nor does which was last dragged. It's refused exactly when the box has twelve, and then nothing changes.
- **A kept letter stays in the album, unchanged,** until you put it back, throw it away or start over. The kept letters stay in their order.
- **No letter is in both the box and the album,** or in either twice, and the album has at most twelve. That's so after coming back too.
- **A letter's stamp counts at most once, and stays found** until you start over. Keeping a letter misses no stamp that's uncovered, and adds none that isn't. What counts as uncovered, that stamps are noticed while the snails graze, and that the seven pictures add up to the tally, are only tested.
- **A save that's accepted gives back the mailbox that it was made from.** That covers the album, each letter's place, turn, level and holes, each snail's place, water and seal, the weather, the postman, the last letter dragged and which were put back. It's only tested that a real save is accepted, and that the page finds the latest one.

### Checked as it runs

Each pose checks that it only turns a letter and doesn't stretch it, and panics if not. Each sheet of paper checks that it has a cell for every square. What's read from storage is checked against the rules above before it's used.

### Only tested

- The second snail along a trail spends far less than the first, and can make a journey that would have sealed it in. A snail follows a curved trail the long way round.
- Snails prefer glue and damp, can't smell through paper, and gather at a drop. One bites glue that's under or beside it within ten seconds, if there's no other food.
- Left alone for a visit's first 200 seconds, the snails make at least 12,000 strides, and over half are on fresh slime.
- Slime is laid where a snail has been, and goes stale. Slime and damp mark all the ground that shows under them, across edges and holes, and turn with their letter.
- A tap wakes the sleeper that it lands on, whoever else is there to drink.
- A letter can't be dragged through a wall. Snails and drops stay in the box, under generated drags, drips and calls for the post.
- The postman takes the most eaten of the letters that he doesn't spare. Once he has started pulling, it's too late to take hold.
- A flick throws six drops in a narrow fan, and a sprinkled path is unbroken.
- A letter that's eaten bare is lace, and its stamps are spared.
- A shower wakes every snail, and they're still eating after twenty minutes alone.
- A letter that's put back is eaten further, and can be kept again.
- Whenever the postman is interrupted, he finishes his errand after a reload, in a full box too. A mailbox comes back after his calls have passed, and so does an older version's. Twenty-one kinds of damage to a save are each turned away.
- The page. No proof covers session.stet, saving.stet, the album's pages or the drawing. site/src/app.tests opens the page on a simulated GPU, and looks for the box, paper, glue, stamps, linings, holes, trails, snails awake and sealed, drops and damp, where a twin of the mailbox says they should be. Close up, it looks for the colors of the sensed dots, and the ink on an uncovered page. It reads the tally and the nametag, and tries tapping, dragging, sprinkling, flicking, scrolling, pinching, the right button and the arrow keys. It ends each tool's presses by hiding the page and by a faked bare pointer. site/src/session.tests holds letters, lets them go and keeps them. site/src/controls.tests closes the album and Help by double clicks. site/src/album_pages.tests reads the stamps, the lace and the messages, on a phone's screen too, puts letters back, and answers no and yes to throwing away and starting over, and site/src/saving.tests reloads, fills the storage, opens a second tab, and hides, reloads, closes and plays while a stand-in holds back the last save.

Two scripts cause faults that a page test can't, and the gate doesn't run them. `node slow/lost_gpu.mjs` kills the GPU's process under the open album. `node slow/crash.mjs` kills Chromium, and asks the page to save all through its next opening. Run that one with each new Stet, since the page relies on a request for a file being answered only once the last save is back, which Stet's guides don't promise.

The streaks of a shower, the writing on the covers, the stitches over a buried letter and turning the album's page by a swipe have no tests. The largest save has 21 letters between the box and the album. It's about 450 KB, and takes about 10 ms to make. The page has only been run on Chromium's software GPU, so its frame rate on a real one hasn't been measured. It has only been pinched by simulated fingers, and dragged by a faked right button.

### Where the brief was silent

- A snail first picks a piece of food by smell, and "nearer food" means nearer to that. It senses 45 routes of four strides in a fan ahead of it, and turns around if none leads nearer. If its food is eaten or moved, it makes for any that's within about 7 mm of there, or else sniffs again.
- A snail keeps to its route for four strides, even if a cheaper one appears meanwhile. Only a shove, a ride, a temptation, sealing up, or reaching or losing its food ends a route sooner.
- A sniff tries 36 random places from 35 to 115 mm away, which keeps a snail traveling. Unless the strongest is glue or damp, the snail makes for glue within 40 mm instead. It only settles for plain food that close if it smells nothing else.
- A shifted letter's glue is smelled up to 38 mm away, and each snail makes for the nearest bit. One that already wants glue or damp food only changes its mind for a much stronger smell, as it does for a drop.
- A partly covered square millimeter counts as exposed, so a bite can show up to 1.4 mm under the edge of another letter once that's moved.
- Tough fibers run through the paper and can't be eaten, which is what makes the lace.
- Letters keep their order in the heap when they're moved. Snails are never buried, since paper slips under them. Being carried or jostled costs a snail nothing, but after a ride it sniffs again, which costs as much as a stride, unless it's tempted first.
- Slime and water run over edges and through holes, and seep a little way under the paper beside them.
- A dragged letter carries the snails and drops that are on it or in its holes. Any that it's slid under stay where they are until you let go and take hold again. The postman's letters carry nobody.
- A snail that comes back has the same food in mind, and chooses its route afresh.
- There's a shower every 100 seconds, and a letter about every 70. With nine or more in the box, the postman first takes one away for good, or else brings none. A letter is only in your hand while you hold it with Shift chosen, by one finger or the main button. Post does nothing while he's already at the door.

## The code

It's all in site/src. proofs/ has the proofs that took a long search, which `stet prove` saves. saved/ has `stet accept`'s record of the types that the browser keeps.

- rules/ is the world, and needs no GPU. Start with mailbox.stet. The brief's rules are in water.stet, route.stet, mouth.stet and heap.stet, and the claims on `Snail.tick`, `Mailbox.tick`, `Mailbox.drag` and `Mailbox.let_go` tie them together. smell.stet and bait.stet choose a snail's food. album.stet has the stamps and the lace, and saved.stet what's kept between visits.
- draw/ has the shaders, and scene.stet puts them in order. Holes and trails are drawn from the same grids that the rules read.
- print/ sets each letter's words and stamps once, on a 2D canvas, to make textures for those shaders.
- app.stet is the page, session.stet turns the pointer into changes to the world, and controls.stet is the toolbar. presses.stet cancels a press that's over, and double_click.stet knows a stray second click. album_pages.stet shows the album, and saving.stet reads and writes the browser's storage.

The page uses Stet's look, icons, dialog, toasts, tooltips, shortcuts and extra/gestures, and extra/zoomable for the album's lace. The mailbox does without extra/zoomable, which scales markup and takes a drag for panning. There a drag moves a letter, and zooming has to move the shaders' camera to stay sharp. The album has no tabs, since its stamps and its lace fit on one page. Saving doesn't use `storage.slot`, which keeps every tab the same, where here an older tab goes its own way.
