stet 56 sha384:658c0ceddce032c2ec93ad0d6c2df790ca35b82e3f3ce2910de0543e517042ed50e513aa28f6096ac7d51be6bb79e9c1

// The sites that the page may load from or send to. It checks each address against this as it runs (stet doc NEEDS, Pages).
limits site
  may connect to self
  // Other files can change the game only through the functions that keep the water's rules.
  nobody may use site/src/current.stet except site/src/current.change, site/src/current.drain, site/src/current.playing
  // The water may be higher in a later village, so few files can begin one, or take finds on trust.
  only site/src/catching_up may use site/src/rules/visit.Visit.catch_up
  only site/src/current, site/src/saves may use site/src/rules/visit.Visit.new
  // Leaving a village needs a yes. The file that can make a Consent offers nothing but the question,
  // and the file that can leave offers nothing that doesn't take one.
  nobody may use site/src/consent.stet except site/src/consent.ask_to_leave
  nobody may use site/src/catching_up.stet except site/src/catching_up.begin_another_village
  only site/src/leaving may use site/src/catching_up.begin_another_village
  // Nor can the button pass for another tab, by saving a later village, or press the yes itself.
  // help and stage press nothing, but the list of shortcuts and `window` count as able to.
  only site/src/bells, site/src/saves may use Storage
  only site/src/help, site/src/stage may use Window.click_match
  nobody may use Storage.implement, Navigation, AnyScript
  // The phase decides whether the water may fall, and one table says what ends when it changes.
  only site/src/transitions may use site/src/game.set_phase, site/src/game.set_mist
  only site/src/frames may use site/src/game.fade

ui site/
