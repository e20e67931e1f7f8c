stet 56 sha384:658c0ceddce032c2ec93ad0d6c2df790ca35b82e3f3ce2910de0543e517042ed50e513aa28f6096ac7d51be6bb79e9c1

// The sites that the page may load from or send to. It checks each address against this as it runs (stet doc NEEDS, Pages).
limits site
  may connect to self

  // Opening or drawing from a copy of the sealed urn would show what's in it. So only the game may
  // handle an urn, and only the session may make a move.
  only site/src/rules/game may use site/src/rules/urn.Urn.open, site/src/rules/urn.Urn.draw
  only site/src/rules/game may use site/src/rules/urn.Urn.inside
  only site/src/session/saved_game may use site/src/rules/game.Game.guess, site/src/rules/game.Game.draw
  only site/src/session/saved_game may use site/src/rules/game.Game.pour_rest

  // Whoever could see what a seed gives could turn down the urns that they didn't like.
  only site/src/rules/game may use site/src/rules/dice.Throw.new

  // The session's files share these, and a view has no business with them.
  only site/src/session/dealer may use site/src/session/saved_game.draw_ball
  only site/src/session/erasing may use site/src/session/saved_game.erase
  only site/src/session/erasing may use site/src/session/saved_rows.erase
  only site/src/session/ may use site/src/session/saved_game.read_again
  only site/src/session/ may use site/src/session/saved_rows.read_again
  only site/src/session/ may use site/src/session/old_save.stet

  // The saved form of a game has the habit in it too.
  only site/src/session/saved_game, site/src/session/saved_rows, site/src/session/old_save, site/src/session/opening may use Storage
  nobody may use json.encode, json.encode_to, json.encode_raw, json.any_encode
  nobody may use json.encode_deep, json.encode_deep_to, json.fill, json.fill_raw, json.Writer.put

ui site/
