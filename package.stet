stet 56 sha384:658c0ceddce032c2ec93ad0d6c2df790ca35b82e3f3ce2910de0543e517042ed50e513aa28f6096ac7d51be6bb79e9c1

// The sites that the page may load from or send to. It checks each address against this as it runs (stet doc NEEDS, Pages).
limits site
  may connect to self
  // A move or a new season on a copy of the game would uncover its mirages, so no view may make one.
  only site/src/rules/ may use site/src/rules/season.Season.new, site/src/rules/season.Season.rain
  only site/src/rules/ may use site/src/rules/season.Season.blow, site/src/rules/season.Season.rain_on_mountains
  only site/src/rules/, site/src/play may use site/src/rules/game.Game.play, site/src/rules/diary.Diary.replay

ui site/
