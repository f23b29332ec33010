# Snails in the Mailbox

Somebody has left a village mailbox open, and 48 snails are grazing its letters into lace. A stride on dry paper costs a snail twelve times the water of one on fresh slime, so they borrow one another's trails, and roads grow up between the patches of glue. They rasp through each envelope's cover, its colored lining, the page inside and the back, and uncover the stamps that were tucked in. A snail that can't afford to go on seals itself in. Showers wake the sleepers, and the postman swaps the laciest letters for new ones.

    stet run    # serves it at http://127.0.0.1:8080, for a browser that has WebGPU

## What you can do

- **Tap** to drop water. It wakes and waters the snails that it touches, and the smell of wet paper tempts others. Wet glue tempts them most.
- **Drag a letter** to slide it through the heap. Its holes, its trails and its passengers go with it.
- **Sprinkle** lays a cheap wet path where you drag, and throws a spray if you flick.
- **Point at a snail** to see its name, its water, where it's going and the ground that it senses.
- **Scroll or pinch** to look closer. Two fingers, the right button or the arrow keys move the view.
- **Wake** drips on a sealed snail, **Post** sends for a letter, and **Hurry** goes four times as fast. **Help** lists their keys.

## The rules

### Proved

`stet prove` proves these, of every call that returns. It isn't proved that nothing panics.

- **No snail dries out or is lost.** There are always 48, and each has at least a tenth of its water. Paying for something seals a snail in exactly when that would take it below a tenth. It stays sealed until it has drunk its way back to 45%.
- **A sealed snail doesn't crawl or eat.** A snail that crawls pays what the ground costs where it steps. No ground is free, none is cheaper than fresh slime, and dry ground costs at least ten times as much. Telling which ground is where is only tested.
- **Of the routes that are sensed, the one that's chosen ends nearer to the food, and no other that does is cheaper.** One is chosen whenever any ends nearer. Sensing and pricing the routes, and following the chosen one, are only tested.
- **A bite takes only the top exposed layer.** It takes one layer from one cell of the highest letter that has paper there, if that's edible, and no other. A letter is untouched by a bite wherever paper lies over it. Slime and rain take no paper. Finding the cell that's at a place is only tested.
- **Holes stay with their envelope.** Moving a letter changes no letter's paper, and after a straight move each hole is found just as far along. That holes turn with a letter is only tested.
- **What a snail sips from a drop is just what the drop loses.** Water isn't conserved overall, since drops dry up and a shower's air waters every snail.

### Only tested

- The second snail along a trail spends far less than the first, and can make a journey that would have sealed it in.
- Snails prefer glue and damp, can't smell through paper, and gather at a drop.
- Slime goes stale and dries, and moves with its letter. A letter can't be dragged through a wall.
- A letter that's eaten bare is lace, and its stamps are spared.
- A shower wakes every snail, and they're still eating after twenty minutes alone.
- The picture. site/src/app.tests opens the page on a simulated GPU, and looks for the box, paper, glue, stamps, linings, holes, trails, snails awake and sealed, drops and damp, where a twin of the mailbox says they should be. It reads the tally and the nametag too.

Pinching, the spray of a flick, the streaks of a shower, the dots of sensed ground and the handwriting have no tests. The page has only been run on Chromium's software GPU, so its frame rate on a real one hasn't been measured.

### Where the brief was silent

- A snail first picks a piece of food by smell, and "nearer food" means nearer to that. It senses 45 routes of four strides in a fan ahead of it, and turns around if none leads nearer.
- Tough fibers run through the paper and can't be eaten, which is what makes the lace.
- Letters keep their order in the heap when they're moved. Snails are never buried, since paper slips under them. Being carried or jostled costs a snail nothing.
- A dragged letter carries the snails and drops that are on it or in its holes. Any that it's slid under stay where they are until you let go and take hold again. The postman's letters carry nobody.
- There's a shower every 100 seconds, and a letter about every 70. With nine in the box, the postman first takes the most eaten, unless it's the last one that you dragged.
- Every visit starts from the same mailbox, and nothing is saved.

## The code

It's all in site/src.

- rules/ is the world, and needs no GPU. Start with mailbox.stet. The brief's rules are in water.stet, route.stet and heap.stet.
- draw/ has the shaders, and scene.stet puts them in order. Holes and trails are drawn from the same grids that the rules read.
- print/ sets each letter's words and stamps once, on a 2D canvas, to make textures for those shaders.
- app.stet is the page, session.stet turns the pointer into changes to the world, and controls.stet is the toolbar.

The page uses Stet's look, icons, dialog, tooltips, shortcuts and extra/gestures. It leaves out extra/zoomable, which scales markup and takes a drag for panning. Here a drag moves a letter, and zooming has to move the shaders' camera to stay sharp.
