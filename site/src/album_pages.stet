// The album, as the viewer leafs through it.
import browser
import icons { Icon }
import extra/zoomable { Zoomable }
import widgets/dialog
import widgets/toasts
import ./double_click
import ./draw/lace
import ./presses
import ./print/pen { print_image }
import ./print/stamps { print_outline, print_stamp }
import ./print/words { Words }
import ./rules/album { Lace, most_lace }
import ./rules/design { Picture, stamp_size }
import ./saving
import ./session

pub var is_open = false

pub fn open() {
  presses.cancel_all()
  @is_open = true
}

pub view AlbumPages(has_gpu: Bool) {
  var turned_to: Size = 0
  live count = session.mailbox.album.lace.size

  // Throwing away the oldest letter leaves the album open at the one before it.
  live page = min(@turned_to, max(@count - 1, 0))

  fn turn(by: Int) {
    if 0 <= @page + by < @count { @turned_to = @page + by }
  }

  <double_click.Dialog
    class="album"
    aria-label="Your album"
    is_open={() => @is_open}
    on.close={@is_open = false}
    on.keydown.left={turn(-1)}
    on.keydown.right={turn(1)}
  >
    <header>
      <h2 tabindex="-1" autofocus>"Your album"</h2>
      <button class="ghost small" on.click={ask_to_start_over()}>"Start over"</button>
      <button class="primary small" on.click={@is_open = false}>"Close"</button>
    </header>
    <saving.Warning/>
    <h3>"Stamps · {session.stamp_count} uncovered"</h3>
    <ul class="stamps">
      for picture in Picture.all {
        // Losing the GPU wipes a 2D canvas too, so the key has them painted afresh.
        <Stamp key={has_gpu} picture={picture} count={session.mailbox.album.count_of(picture)}/>
      }
    </ul>
    <header>
      <h3>"Lace"</h3>
      if @count > 0 {
        <Leaves page={@page} count={@count} on.turn={turn(value)}/>
      }
    </header>
    if session.mailbox.album.lace.get(@page) is some(kept) {
      <div class="spread">
        // It has its own use for the arrow keys.
        <div on.keydown={event.stop_propagation()}>
          <Zoomable
            label="Lace"
            index={@page}
            count={@count}
            most={3.0}
            on.swipe={@turned_to = value}
          >
            <LacePicture key={(kept.id, has_gpu)} kept={kept} has_gpu={has_gpu}/>
          </Zoomable>
        </div>
        <Message key={kept.id} id={kept.id}/>
      </div>
    } else {
      <p class="no-lace">
        "No lace yet. When the snails have eaten half of a letter, choose Keep and tap it. "
        "There's room for {most_lace}."
      </p>
    }
  </double_click.Dialog>
}

// The buttons aren't disabled at the ends, where that would take the focus from the arrow keys.
view Leaves(page: Int, count: Int, on.turn: Int) {
  <nav class="leaves" aria-label="Kept letters">
    <button class="ghost small" aria-disabled={page == 0} on.click={on.turn(-1)}>
      <Icon name={icons.chevron_left}/>"Newer"
    </button>
    <span role="status">"{page + 1} of {count}"</span>
    <button class="ghost small" aria-disabled={page + 1 == count} on.click={on.turn(1)}>
      "Older"<Icon name={icons.chevron_right}/>
    </button>
  </nav>
}

view LacePicture(kept: Lace, has_gpu: Bool) {
  <canvas
    class="lace"
    width="1320"
    height="880"
    role="img"
    aria-label="The letter to {Words(kept.id).to}, eaten into lace"
    on.mount={if has_gpu { lace.draw(element, kept) }}
  ></canvas>
}

view Message(id: Int) {
  words = Words(id)

  <article class="message">
    <dl>
      <dt>"To"</dt><dd>{words.to}</dd>
      <dt>"From"</dt><dd>{words.from}</dd>
    </dl>
    <p>{words.message}</p>
    <footer>
      <button class="small" on.click={if session.put_back(id) { @is_open = false }}>
        <Icon name={icons.undo_2}/>"Put back"
      </button>
      <button class="ghost small" on.click={ask_to_throw_away(id)}>
        <Icon name={icons.trash}/>"Throw away"
      </button>
    </footer>
  </article>
}

action ask_to_throw_away(id: Int) {
  skip if running

  is_sure = await dialog.confirm(
    "Throw away the letter to {Words(id).to}?",
    detail: "It will be gone for good. Your stamps stay in the album.",
    accept: "Throw it away",
    is_destructive: true,
  )

  if is_sure { session.throw_away(id) }
}

action ask_to_start_over() {
  skip if running

  is_sure = await dialog.confirm(
    "Start over?",
    detail: "Your lace, your stamps and this mailbox will be gone for good.",
    accept: "Yes, start over",
    is_destructive: true,
  )

  if not is_sure { return }
  session.start_over()
  toasts.show("The mailbox is as you first found it.")
}

view Stamp(picture: Picture, count: Int) {
  <li class.found={count > 0}>
    <canvas
      key={count > 0}
      aria-hidden="true"
      on.mount={paint_stamp(element, picture, count > 0)}
    ></canvas>
    if count > 0 {
      <span><i>"{picture.name} "</i><b>"×{count}"</b></span>
    } else {
      <span class="sr-only">"Not found yet"</span>
    }
  </li>
}

fn paint_stamp(canvas: HTMLCanvasElement, picture: Picture, is_found: Bool) {
  image = print_image(stamp_size + 1, "transparent", pen => {
    if is_found { print_stamp(pen, picture) } else { print_outline(pen) }
  })

  canvas.width = image.width
  canvas.height = image.height
  pen = canvas.get_context("2d") else panic("a new canvas has no pen")
  pen.draw_image(image, 0, 0)
}
