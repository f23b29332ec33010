# Snails in the Mailbox

This is a small world to watch and play with in a browser. Somebody has left a village mailbox open, and 48 snails are grazing its letters into lace. Crawling costs them water, and costs far less on fresh slime, so they borrow one another's trails. You can tempt them with raindrops, shift the letters to bring more paper to light, and keep the best lace in an album before the postman takes it away.

## Run it, and keep a first letter

You need Stet, and a browser that has WebGPU. In the project's folder, run this:

    stet run

1. Open http://127.0.0.1:8080. If you've been there before, choose Album, Start over, "Yes, start over" and Close.
2. Press 3 to choose Keep, and leave the snails alone. In a little under two minutes, the cream letter at the upper right is edged in gold.
3. Click the sailboat stamp on that letter. The page says "The letter to Capt. J. Whelk is in your album."
4. Press A to see its lace and read its message.

## What's proved, and what's only tested

The rules below are in two kinds of list. `stet prove --thorough` shows that the *proved* ones hold for every input, with three gaps:

- The page isn't proved. That your taps and drags reach the world, and all that's drawn, said or stored, are only tested.
- It isn't proved that nothing panics. A pose checks as the program runs that it doesn't stretch its letter, and a sheet of paper that it has a cell for every square, and each panics if not.
- The rules on strides and mouthfuls are proved of one snail's turn. That each snail has one turn a tick is only tested.

`stet test --thorough --scripts` tries the rest on examples, in about eight minutes. A page test opens the page on a simulated GPU, and compares its colors, its words and its saves with a twin of the mailbox. Some finer figures, such as the reach of a sniff, have no test of their own.

The streaks of a shower and the writing on the covers have no tests. The page has only been run on Chromium's software GPU, so its frame rate on a real one is unknown. It has only been pinched by simulated fingers, and dragged by a faked right button.

### The slow scripts

Two scripts cause faults that a page test can't. The gate doesn't run them, so run them yourself, from the project's folder.

- `node slow/lost_gpu.mjs` kills the GPU's process under the open album. Nothing else can see whether the stamps go blank.
- `node slow/crash.mjs` kills Chromium, and asks the page to save all through its next opening. Run it with each new Stet. The page relies on a request for a file being answered only once the last save is back, which Stet's guides don't promise.

## The rules

A *tick* is a sixtieth of a second, and a *cell* is a square millimeter of a letter.

### The controls

These are only tested.

- A tap with **Shift** or **Sprinkle** drops water.
- With **Shift**, a drag that starts on a letter slides it through the heap. One that starts on the bare floor sprinkles instead, across any letters that it meets, and moves none of them.
- With **Sprinkle**, a drag lays an unbroken wet path, and a flick throws six drops in a narrow fan.
- With **Keep**, a tap takes a letter for the album and drops no water, and a drag only moves the view.
- **Wake** drips on a sealed snail, **Post** sends for a letter, **Hurry** goes four times as fast, and **Album** opens the album. **Help** lists the keys.
- Pointing at a snail shows its name, its water, where it's going and the ground that it senses.
- Scrolling or pinching zooms. Two fingers, the right button or the arrow keys move the view. On an upright phone the view starts close, and zooms out to the whole box.
- The keys work the toolbar and the view. It takes a pointer to shift or keep a letter, to sprinkle, to aim a drop or to watch a snail.
- A letter is *in your hand* from when you press it with Shift chosen, by one finger or the main button, until that press ends. Choosing Sprinkle meanwhile doesn't let go of it. Choosing Keep, opening the album or putting down a second finger does, and stops any sprinkling too.
- A press is over once the page is hidden, or its mouse moves with no button down. A letter is then let go where it lies, and sprinkling stops, as does moving the view or the album's lace. That's never a tap, a flick or a swipe.
- When a click or tap closes the album or Help, another within half a second and 20 px of it does nothing to the mailbox, with any tool, or on Wake, Post or Hurry. A press that goes on to move farther is a drag as usual. All other taps count, however quick.

### Crawling and water

These are proved.

- No snail dries out or is lost. There are always 48, and each has at least a tenth of its water. One seals itself in when its next stride, sniff or mouthful would take it below that, and never while it can afford a stride on dry ground.
- A sealed snail doesn't crawl, eat or give way to a shove, and gets no last stride or mouthful as it seals. It stays sealed until it has drunk its way back to 45%. Only a dragged letter moves it.
- A snail takes the cheapest sensed route that ends nearer its food, going by the ground as it is when it chooses. It keeps to that route even if a cheaper one appears, but chooses afresh after a shove, a ride or a temptation. While it has food in mind and such a route, it takes each stride that's due, or else seals up.
- A stride costs what the ground costs where it ends. That's the ground that shows from above, so a buried trail is no help. No ground is free, none is cheaper than fresh slime, and dry ground costs at least ten times as much.
- What a snail sips from a drop is just what the drop loses. Drops also dry up, and a shower's air waters every snail, so the total isn't fixed.

These are only tested.

- Dry ground in fact costs twelve times as much as fresh slime. So the second snail along a trail can make a journey that would have sealed it in, and follows a curved trail the long way round. Left alone for a visit's first 200 seconds, the snails make at least 12,000 strides, and over half are on fresh slime.
- A snail senses 45 routes of four strides in a fan ahead of it, and turns around if none leads nearer. A route also ends if the snail seals up, or reaches or loses its food. How often a stride is due depends on the ground.
- Slime is laid where a snail has been, and goes stale. Slime and damp mark all the ground that shows under them, across edges and through holes, and seep a little way under the paper beside them. They turn with their letter, and dry up on every letter and the floor.
- A tap's drop waters the snails that it touches, starting with the nearest sleeper, and is enough to wake one or two. It wakes the one that it lands on, whoever else is there to drink.
- A shower comes every 100 seconds, and wakes every snail. The snails are still eating after twenty minutes alone.

### Finding food

These are proved.

- A sniff always finds food if some lies exposed within 35 mm, though it may miss a patch under 10 mm across. What it finds is always exposed food.
- A snail spends nothing on food that has gone. It takes no stride or mouthful, and looks elsewhere.
- Letting go of a letter that you've moved tempts each awake snail within 35 mm of its exposed glue. The snail at once has that glue in mind, unless it already wanted glue or damp food. Crumbs under 4 mm across may be missed. Buried glue tempts nobody, sealed snails don't change, and no snail is moved or loses water by it.

These are only tested.

- Snails prefer glue and damp, and wet glue most of all, so they gather at a drop. They can't smell through paper.
- A sniff tries 36 random places from 35 to 115 mm away, which keeps a snail traveling. Unless the strongest is glue or damp, the snail makes for glue within 40 mm instead. It only settles for plain food that close if it smells nothing else. With no other food, it bites glue that's under or beside it within ten seconds.
- If a snail's food is eaten or moved, it makes for any that's within about 7 mm of there, or else sniffs again.
- A shifted letter's glue is smelled up to 38 mm away, and each snail makes for the nearest bit, and gets there. One that already wants glue or damp food only changes its mind for a much stronger smell, as it does for a drop.

### Eating and shifting letters

These are proved.

- Only the top exposed layer is eaten. A mouthful costs water and is within the snail's reach. It takes one layer from cells under the mouth, all on the letter that's on top at its middle. The middle cell always loses its layer, if that's edible.
- No layer grows back, and tough fibers are never eaten. A cell only loses a layer where an awake, grazing snail can reach it with no paper in the way. Slime and rain take no paper. A partly covered cell counts as exposed.
- Holes stay with their envelope, however it's moved or turned. Neither a drag nor the postman changes any paper.
- Letters keep their order in the heap, and one that comes in goes on top.
- A dragged letter carries its passengers, and picks up no others. At each step of a drag, the snails and landed drops on it or in its holes keep exactly their places on it, unless a snail meets a wall. All others stay put.

These are only tested.

- The layers are the cover, a colored lining, the page and the back, and a stamp is tucked in on the page. A letter that's eaten bare is a lace of tough fibers, and its stamps are spared.
- A mouthful misses no cell near its middle. A bite can show up to 1.4 mm under the edge of another letter, once that's moved.
- A letter follows your finger and turns by the right angle, but can't be dragged through a wall. Snails and drops stay in the box too.
- Passengers keep their places through a whole drag, while the other snails crawl about. Those that the letter is slid under stay where they are until you let go and take hold again.
- Snails are never buried, since paper slips under them, and the postman's letters carry nobody. Being carried or jostled costs a snail nothing. After a ride it sniffs again, which costs as much as a stride, unless it's tempted first.

### The postman

These are proved.

- No letter leaves the box unless you keep it or the postman collects it.
- He never starts on the letter in your hand, or on the last one that you dragged. Just holding a letter doesn't count as dragging it.
- He never takes a letter that has been put back, whatever you drag afterward.
- The box never has more than twelve letters, counting any that he has hold of. Once it has nine, he never adds to their number.
- With nine or more in the box and none that he may take, his call passes with nothing taken or brought. It's only tested that the next is then due in 70 seconds, and that you're told why if you pressed Post.

These are only tested.

- He calls about every 70 seconds with a new letter, even if the box has been emptied. Post does nothing while he's already at the door.
- With nine or more in the box, he first takes the most eaten of those that he may take. It's gone for good, and doesn't go in the album. Once he has started pulling, it's too late to take hold.

### Keeping and putting back

These are proved.

- Keep takes the top letter whose outline is under the tap, even if other paper lies over another part of it. Just that letter leaves the box, and comes first in the album, cell for cell. No snail or drop changes. A tap on the bare floor changes nothing.
- Keep is refused if the postman has hold of the letter, or else if under half of what's edible has been eaten, or else if the album has twelve. A refusal gives the first of those reasons, and changes nothing.
- A refusal as under half gives the percentage, rounded down, and tells of a ready letter exactly when one lies lower down at that place. A letter is *ready* once it's half eaten, unless the postman has it. All this goes by a running count of what's been eaten, and that the count matches the holes is only tested.
- A kept letter stays in the album, unchanged and in its order, until you put it back, throw it away or start over.
- A letter that's put back is the one that was in the album, cell for cell. It lies straight in the middle of the box, with no slime or damp, and on top of all the others, even one that the postman is bringing. No other letter, stamp, snail or drop changes, and nor does which was last dragged. It's refused exactly when the box has twelve, and then nothing changes.
- No letter is in both the box and the album, or in either twice, and the album has at most twelve. That's so after coming back too.
- A letter's stamp counts at most once, and stays found until you start over, whatever becomes of the letter. Keeping a letter misses no stamp that's uncovered, and adds none that isn't.

These are only tested.

- Keep goes for the same letter that Shift would take hold of. You're told of each refusal, and if a ready letter is underneath, to tap where it shows or shift the one on top.
- While Keep is chosen, each ready letter is edged in gold, even if the album is full. Where it's buried, its outline shows as pale stitches.
- A tucked-in stamp is noticed while the snails graze, once they've uncovered nearly all of it. The first of each of the seven pictures is announced, except the two that a first visit begins with. The album's pictures add up to the tally.
- The mailbox stands still while the album is open. The album shows your stamps, and one kept letter to a page, with its message and its holes, and no slime or damp. Buttons, a swipe or the arrow keys turn the pages.
- Put back doesn't ask first. The album closes, and you're told briefly. If the box is full, you're told so, and the album stays open at that letter. A letter that's put back has its old print, and can be dragged, eaten further and kept again.
- Throwing a letter away and starting over both ask first, and leave the album open. Starting over gives a first visit's mailbox and album.
- If the GPU is lost, the album stays open at its page, and its stamps and lace are drawn again by themselves.

### Saving and coming back

It's proved that a save that's accepted gives back the mailbox that it was made from. That covers the album, each letter's place, turn, level and holes, each snail's place, water and seal, the weather, the postman's errand and next letter, the last letter dragged, and which letters were put back.

The rest is only tested, including that a real save is accepted and that the page finds the latest one.

- When you come back, no time has passed, and the postman finishes any errand. Each snail has the same food in mind, and chooses its route afresh. Trails, damp, drops, the view, the tool and Hurry aren't kept.
- The mailbox is saved in the browser every five seconds of real time, on leaving, and at once on keeping, putting back, throwing away or starting over. The largest save has 21 letters, is about 450 KB, and takes about 10 ms to make.
- A save from a version that didn't record which letters were put back still loads, with none counted as put back.
- Each save is checked against the rules before it's used. If it can't be read or breaks one, you get a first visit and are told. The unread text is set aside under `mailbox.unread`, but only if the browser has room.
- If the browser won't save, you're told for as long as that lasts, and can play on.
- Once a newer tab is opened, an older one stops saving and says so, until it's reloaded.
- After a crash, the last save comes back a moment after the page opens, and takes the place of the older mailbox that shows until then. The page saves nothing until the browser has finished looking for it, however long that takes, so hiding, reloading or closing the page can't lose it.
- A save that falls due in that moment is made as soon as it's over, and you're told meanwhile. What you did in it is lost if you leave first, or if a later save comes back.

Two limits remain. A crash can take a save that's still on its way to the disk. And if the browser can't read its own copy of the last save, or has no room to put it back, the page can't tell, and goes on from the older mailbox.

## The code

The code is in site/src, and most tests lie beside the file that they test. proofs/ has the proofs that took a long search, and saved/ has `stet accept`'s record of the types that the browser keeps.

- rules/ is the world, and needs no GPU. Start with mailbox.stet, which is short and says what always holds, and then read mailbox/ticking.stet. The other things that can happen to a mailbox are beside that. The brief's rules are in water.stet, route.stet, mouth.stet and heap.stet.
- draw/ has the shaders, and scene.stet puts them in order. print/ sets each letter's words and stamps on a 2D canvas, as textures for those.
- app.stet is the page, and session.stet holds its mailbox. presses.stet follows a press from start to end, and saving.stet takes a tab from opening to ordinary saving. Each other file says in its first line what it's for.
- The tests start from the mailboxes in rules/samples.tests, and share the helpers in rules/helpers.tests. Page tests also share visiting.tests and looking.tests.

The page uses Stet's look, icons, dialog, toasts, tooltips, shortcuts and extra/gestures, and extra/zoomable for the album's lace. The mailbox does without extra/zoomable, since there a drag moves a letter, and zooming has to move the shaders' camera to stay sharp. The album has no tabs, since it fits on one page. Saving doesn't use `storage.slot`, which keeps every tab the same, where here an older tab goes its own way.
