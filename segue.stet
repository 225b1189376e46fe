// Plans a game's music.
