# Boules on Squared Gravel
A bowling contest without aim or luck. You and a computer rival throw steel balls across a grid, and try to leave them nearest the small wooden target, the jack. The first to 7 points wins, and the match ends with a replay of the decisive throw.

It needs a terminal of at least 80 by 24. To build and run it:

    stet build
    tmp/main

## How to play
Choose one of three rivals and one of 99 grounds, and press Enter. In each *end*, both sides throw six balls, with the cards 4 to 9, once each.

| Key | What it does |
|-|-|
| Arrows | Move the starting square, within the first two columns |
| d | Change the direction: straight, or either diagonal |
| 4 to 9 | Pick a card, which is the ball's force |
| l | Roll or lob |
| v | Preview the throw as far as its first hit, or its whole outcome |
| Enter | Throw |
| Space | Skip a pause or a rolling ball |
| n, r | Start the next end or match, and watch the replay again |
| ?, q | Show the rules, and quit |

- **Rolling.** A smooth square costs 1 force, a rough one 2, and a rebound from a board 1.
- **Lobbing.** The ball flies over everything, and lands with 2 left to roll. If a board is in the way or that square is taken, it drops on the last free square before it, and keeps the unused distance.
- **A head-on hit** stops the ball, and the struck ball inherits its force. That passes through a whole row of balls.
- **A glancing hit** happens when a ball on a diagonal clips one beside its path. They part at a right angle, and split the force.
- **Nearness** is squared distance. If the nearest balls tie, the next nearest decide. The side lying farther throws next, for as long as it has balls.
- **Scoring.** Each ball that's nearer than all of the other side's is a point. An end that's won on a tie-break is worth one.

## What's proved
- A throw starts with no more force than its card, and the total never grows. A head-on hit passes all of it on, and a glancing hit on one ball loses none.
- Every throw comes to rest. No two balls ever share a square, and no ball is lost or changes sides.
- A side whose ball is strictly nearest, by squared distance, holds the end. It holds a point for each ball that beats all of the other side's.
- The side that lies strictly farther throws next if it has a ball, and an end goes on until both sides have thrown every card.
- Neither side throws a card twice in an end, throws out of turn, or starts anywhere but on a free starting square.

## What's only tested
Where the balls go (the costs of gravel, rebounds, lobs and the shares in a glancing hit), tie-breaks, adding up the match score, the choice of the decisive throw, the rivals' skill, and the screen and keys. So is the rule that a preview and a replay match the real throw. That the rival finds a throw, and that a finished match has a decisive one, is also checked as the program runs.

## The code
| In src/ | What they have |
|-|-|
| grid, ground, pitch, throw | Squares, gravel, the balls at rest, and a turn's choices |
| motion, measure | How a throw plays out, and who lies nearer |
| end, contest, rival | Turns and cards, the match, and the computer's choice |
| film, words | A throw as scenes, and their commentary |
| app, view, sidebar, picture, rules, main | The interface |
