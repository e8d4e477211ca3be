/*
 * It's as tall as a game's header, which is one line of the score. A few pixels more for the mat
 * could turn the cord on end, where the game had it lying flat.
 */
header { display: flex; align-items: center; height: 1lh; font-size: 1.3rem }
h1 { font-size: 1.15rem; white-space: nowrap }
