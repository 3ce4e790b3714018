// One poem, as an editor sees it.
import ../../src/catalog
import ./availability { Availability }
import ./layout { Shell }
import ./poem_parts { PoemHeader }

view PoemScreen(id: Text) at "/poems/{id}" in Shell {
  live entry = await Server.catalog.entry(id)
  live own = @entry.own_offer?.promised_slot()

  <PoemHeader poem={@entry.poem} back="/poems" back_label="All poems"/>
  <Availability poem={@entry.poem} own={@own} own_look={:promised}/>
}
