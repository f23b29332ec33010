// A label that says who the watched snail is, and how it's getting on.
import ./rules/snail { Snail }
import ./rules/water

pub const names = """
  Agnes Barnaby Clover Dunstan Effie Fergus Gertie Horace Ivy Jasper Kitty Lionel
  Mabel Norris Olive Percy Queenie Rufus Sorrel Tobias Una Vernon Wilma Yarrow
  Ambrose Bramble Cecily Dudley Elsie Felix Greta Hubert Iris Juniper Kenneth Lettice
  Myrtle Ned Osbert Posy Quentin Rosalind Sidney Tansy Ursula Violet Wilfred Zillah
  """.words()
  .list()

pub view Nametag(number: Int, snail: Snail) {
  percent = snail.moisture.level * 100 / water.full
  bellyfuls = F64(snail.saved) / F64(water.full)

  <aside class="nametag" aria-label="The snail that you're watching">
    <h2>{names[number]}</h2>
    <p>{doing(snail)}</p>
    <p class="muted">"Water {percent}% · trails have saved {bellyfuls.to_fixed(1)} bellyfuls"</p>
  </aside>
}

fn doing(snail: Snail) -> Str {
  if snail.moisture.is_sealed { return "Sealed in, waiting for rain" }
  match (snail.activity, snail.footing) {
    (:sniffing, _) => "Sniffing for glue"
    (:grazing(_), _) => "Eating the post"
    (_, :fresh_slime) => "Gliding on a fresh trail"
    (_, :stale_slime) => "Making do with an old trail"
    (_, :damp) => "Paddling through the wet"
    (_, :dry) => "Breaking a new trail, at a price"
  }
}
