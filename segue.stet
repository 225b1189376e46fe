// Plans a game's music.

// A panic would end the game, so every index and sum has to be proved.
must only panic explicitly

import ./src/score { BadScore, Score }
import ./src/score_file

// Reads and checks a composer's score, which is JSON in UTF-8.
export fn load_score(source: [u8]) -> Score fails BadScore { score_file.parse(source) }
