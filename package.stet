stet 55 sha384:26ddffcae810c9e652173bd82c143449b901fbec22662ef3d37be99e9c436ea6b13803723d2f2c6d0cbd96cded67af8a

// All that this program may access. If its code needs more, stet check says what to add.
limits src/main.stet
  may run nothing
  // Whatever is drawn gets its predictions from the expedition, which passes on every sample.
  only src/expedition may use src/forecast.predict
  // A site's number gives its soil, and so would a move or an ending that's tried on a copy.
  only src/app may use src/mission.generate, src/expedition.Expedition.abandon
  only src/app, src/mission may use src/expedition.Expedition.attempt
  nobody may use src/expedition.after_move
  only src/mission may use src/soil.Soil.generate
  only src/main may use src/app.App.at_site, src/app.App.new
  only src/keys may use src/app.App.give_up, src/app.App.steer, src/app.App.back_out
  only src/keys may use src/app.App.drive_leg, src/app.App.retry, src/app.App.next_site
  // Nor may the drawing get at those by handling a key on a copy.
  only src/game may use src/keys.handle
  only src/main may use src/game.show
