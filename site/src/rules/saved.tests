import ./damage { Damage, damaged }
import ./helpers { read }
import ./mailbox { Mailbox }
import ./samples { with_nine_put_back }

test "a save that doesn't say which letters were put back loads whole, with none counted so" {
  set_time_limit(3m)
  var saved = with_nine_put_back().save()
  saved.letters += Mailbox(21).save().letters[..3]
  text = json.encode(Saved { ..saved, returned: Set() }).replace(`"returned":[],`, "")
  expect not text.contains("returned")

  var back = read(text) else panic("it was turned away")
  expect back.heap.letters.size == 12 and back.album.lace.size == 3
  expect back.save().letters == saved.letters and back.album == saved.album
  expect back.save().returned.is_empty()
  back.send_for_post()
  back.tick()
  expect back.postman.is_holding(20)
}

test "what's damaged can't be read" {
  set_time_limit(3m)
  expect read(damaged(each(Damage.all))) is none
}
