// What the viewer is told about the letters, the stamps and the post.
import widgets/toasts
import ./print/words { Words }
import ./rules/album { most_lace }
import ./rules/heap { capacity }
import ./rules/mailbox { Refusal }
import ./rules/post { swap_threshold }
import ./saving
import ./session

// Announces the first stamp of each picture, but not those that the album has when this appears.
pub view NewStamps() {
  var known = session.mailbox.album.pictures()

  task announce {
    restart on session.stamp_count

    for picture in session.mailbox.album.pictures() {
      if @known.has(picture) { continue }
      @known.push(picture)
      toasts.show("Your first {picture.name} stamp! It's in your album.", kind: :success)
    }
  }
}

// This comes straight after an attempt to save, and says how that went.
pub fn report_kept(id: Int) {
  kept = "The letter to {Words(id).to} is in your album"
  match saving.stage {
    :saved(_) => toasts.show("{kept}.", kind: :success)
    :recovering(_) => toasts.show("{kept}, but it isn't saved yet.", kind: :warning)
    else => toasts.show("{kept} for this visit, but it isn't saved.", kind: :warning)
  }
}

pub fn report_refusal(why: Refusal) { toasts.show(explain(why)) }

fn explain(why: Refusal) -> Text {
  match why {
    :postman_has_it => "The postman has hold of that letter."
    :under_half(percent, covers_ready) => {
      reason = "That letter is {percent}% eaten. It needs half before you can keep it."
      if not covers_ready { return reason }
      "{reason} A ready one is underneath. Tap where it shows, or shift the one on top."
    }
    :album_is_full => "Your album is full, with {most_lace} letters. Throw one away to make room."
  }
}

pub fn report_put_back(id: Int) {
  toasts.show("The letter to {Words(id).to} is back in the box.", kind: :success)
}

pub fn report_full_box() {
  toasts.show("The box is full, with {capacity} letters. Keep one to make room.")
}

pub fn report_passed_call() {
  toasts.show(
    "No post. With {swap_threshold} or more in the box the postman has to take one, but he leaves "
      + "those that you've put back, are holding or dragged last."
  )
}
