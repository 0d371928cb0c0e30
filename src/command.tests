// What the game makes of the words that you type.
import ./players { Sitting }

test "HELP lists the commands, other words do as well, and QUIT ends the game" {
  var sitting = Sitting.new(0)
  expect sitting.say("help").starts_with("A room cools once you leave it, and then closes forever.")
  expect sitting.say("swell north").contains("northward.\nTHE CRADLE\n")
  expect sitting.say("examine hearth").starts_with("THE HEARTH\n")
  expect sitting.say("bud east").contains("eastward.\nTHE LOAF\n")
  expect sitting.say("return").starts_with("You flow into the Cradle.\n")
  expect sitting.say("seal east").starts_with("You take your heat out of the Loaf.")
  expect sitting.say("news").contains("In one moon the cold will come from the west.")
  expect sitting.say("rooms").starts_with("Your passage:\n- the Cradle, where you are\n")
  expect sitting.say("m").starts_with("  From above, north at the top")
  expect sitting.say("crack open")
    == "Nothing in the sea has that name yet. HELP tells what you can do."
  expect sitting.say("") == ""
  expect sitting.say("quit")
    == "You sink back under the floor of the sea. You are patient, and she is still flying."
  expect sitting.game.is_over()
}
