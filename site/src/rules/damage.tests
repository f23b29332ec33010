// Saves that have been damaged, in each way that has to be turned away.
import json
import ./geometry { Point, origin }
import ./helpers { read, text_of }
import ./mailbox { Mailbox }
import ./post { Postman }
import ./samples {
  graze_until, pink_id, pink_level, with_postman_at_door, with_twelve_letters, yellow_id,
}
import ./saved { Saved }

pub type Damage =
  | cut_in_half
  | snail_missing
  | in_box_and_album
  | extra_snail
  | dry_snail
  | snail_outside
  | far_food
  | lost_heading
  | letter_twice
  | thirteen_letters
  | lace_twice
  | letter_outside
  | wrong_size
  | huge_size
  | impossible_cell
  | next_letter_is_kept
  | errand_for_no_letter
  | endless_errand
  | future_stamp
  | future_letter_put_back
  | errand_for_letter_put_back

// The pink letter has been kept, and the postman is bringing another.
pub fn damaged(damage: Damage) -> Text {
  var mailbox = Mailbox(3)
  graze_until(edit mailbox, pink_id, 50)
  pink = mailbox.save().letters[pink_level]
  _ = mailbox.keep(origin)
  if damage != :next_letter_is_kept { mailbox.send_for_post() }
  mailbox.tick()
  whole = text_of(mailbox)
  expect read(whole) is not none

  var saved = mailbox.save()
  far = Point { x: Int.max_value(), y: 0 }
  match damage {
    :cut_in_half => return whole[..whole.size / 2]
    :snail_missing => _ = saved.snails.pop()
    :in_box_and_album => saved.letters.insert(pink_level, pink)
    :extra_snail => saved.snails.push(copy saved.snails[0])
    :dry_snail => return whole.replace(":{saved.snails[0].moisture.level},", ":0,")
    :snail_outside => saved.snails[0].at = far
    :far_food => saved.snails[0].food = far
    :lost_heading => saved.snails[0].heading = F32.nan()
    :letter_twice => saved.letters.insert(0, copy saved.letters[0])
    :thirteen_letters => {
      saved = with_twelve_letters().save()
      saved.letters.push(Mailbox(3).save().letters[0])
    }
    :lace_twice =>
      return whole.replace(`"lace":[`, `"lace":[` + json.encode(saved.album.lace[0]) + ",")
    :letter_outside => saved.letters[0].pose.center = far
    :wrong_size => saved.letters[0].paper = pink.paper
    :huge_size => return whole.replace(`"columns":154`, `"columns":72057594037927936`)
    :impossible_cell => return whole.replace(`"cells":"G`, `"cells":"z`)
    :next_letter_is_kept => saved.postman = Postman(9)
    :errand_for_no_letter => _ = saved.letters.pop()
    :endless_errand => return whole.replace(`"ticks":0`, `"ticks":500`)
    :future_stamp => return whole.replace(`"stamps":[]`, `"stamps":[11]`)
    :future_letter_put_back => saved.returned.add(11)
    :errand_for_letter_put_back => {
      var pulled = with_postman_at_door()
      pulled.tick()
      saved = Saved { ..pulled.save(), returned: Set.of([yellow_id]) }
    }
  }

  json.encode(saved)
}
