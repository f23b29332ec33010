// The album, as the viewer leafs through it.
import browser
import icons { Icon }
import widgets/dialog
import ./print/pen { print_image }
import ./print/stamps { print_outline, print_stamp }
import ./rules/design { Picture, stamp_size }
import ./saving
import ./session

pub view AlbumPages() {
  <dialog.Dialog class="album" aria-label="Your album" on.close={session.close_album()}>
    <header>
      <h2 tabindex="-1" autofocus>"Your album"</h2>
      <button class="ghost" on.click={session.close_album()}><Icon name={icons.x}/>"Close"</button>
    </header>
    <saving.Warning/>
    <section>
      <h3>"Stamps"</h3>
      <ul class="stamps">
        for picture in Picture.all {
          <Stamp picture={picture} count={session.mailbox.album.count_of(picture)}/>
        }
      </ul>
    </section>
  </dialog.Dialog>
}

view Stamp(picture: Picture, count: Int) {
  <li class.found={count > 0}>
    <canvas
      key={count > 0}
      aria-hidden="true"
      on.mount={paint_stamp(element, picture, count > 0)}
    ></canvas>
    if count > 0 {
      <span>"{picture.name} " <b>"×{count}"</b></span>
    } else {
      <span class="sr-only">"Not found yet"</span>
    }
  </li>
}

fn paint_stamp(canvas: HTMLCanvasElement, picture: Picture, is_found: Bool) {
  image = print_image(stamp_size + 1, "transparent", pen => {
    if is_found { print_stamp(pen, picture) } else { print_outline(pen) }
  })

  canvas.width = image.width
  canvas.height = image.height
  pen = canvas.get_context("2d") else panic("a new canvas has no pen")
  pen.draw_image(image, 0, 0)
}
