import ./boards { endings }
import ./sounds { Sound, Word }

expect write([]) == ""
expect write(endings("tea knee", :ee) + endings("coat", :oat)) == "tea.ee-knee.ee-coat.oat"
expect Word.of("bumble-bee") is none

test "each sound keeps the name that it has in people's links" {
  expect write(Sound.all.map(sound => sound.last_resort()))
    == "key.ee-goat.oat-ride.ide-oar.ore-eel.eel-bed.ed-swede.eed-now.ow-crow.oh-loose.ooss-"
      + "shoes.ooz-snail.ail-prose.ohz-cows.owz-dose.ohss-mouse.owss"
}
