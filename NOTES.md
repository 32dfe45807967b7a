# Notes

## What must always hold
1. A collision never creates force, and a wedge's caption accounts for all of its force.
2. Every throw comes to rest, with each ball on a square of its own, and no ball is lost.
3. The nearer ball wins, measured exactly by squared distance.
4. The side lying farther from the target throws next, for as long as it has balls.
5. Both sides get the same cards, and each card is thrown once in an end. The rival is no exception.
6. Nothing is left to luck. The same keys always give the same match, a throw does just what its preview showed, and the replay shows just what happened.
7. Apart from Ctrl-C, no single key ends a match that's under way. Choosing to stay after q changes nothing in the match or in the throw that's being set up.
8. A hint is always a throw that the player may make. A hint, or the champion's choice in the look back, is the champion's throw for just that position, whatever has been asked for, thrown or taken back before.
9. Looking back shows just what happened, and by itself changes nothing.
10. Taking back returns to just before the throw that was being looked at, whether or not the champion's choice was showing. The match then plays on exactly as if those throws had never been made, apart from the counts of help. Declining leaves the match, the counts and the chosen rival as they were.
11. Changing the rival leaves the score, the balls, the next end's layout and who opens it as they were. One rival plays the whole of an end, even if throws in it are taken back, and makes just the throws that it would make in those positions in any other match.

## Other rules that a player would notice

### Throws
- The pitch is 12 squares by 9, with boards all round, so no ball goes out of play. The jack moves like any other ball.
- A ball with 1 force left stops short of a rough square.
- A ball that rolls straight passes its neighbors without touching them. One on a diagonal rebounds from a board before it clips a ball, and clips a ball before it hits one head-on.
- In a glancing hit, the clipped ball finishes moving before the other goes on. If its force rebounds to the ball that clipped it, that ball spends it first, and then its own half. The force that it's shown to have left counts both.
- In a wedge, the ball that's driven along the pitch finishes moving before the one that's driven across it starts. That order can change where the balls stop, when both forces rebound to the wedged ball.
- A wedge's caption says what each ball gets, and adds "and 1 is lost" if the force is odd. With a force of 1, it only says "and its last 1 is lost". That holds whichever ball wedges, in the preview, the throw and the replay. A replay that ends in a wedge shows that caption for one more step before the result.

### Ends and matches
- Each end has its own layout, which follows from the ground's number and the end's. The jack's place can repeat. A new match offers the next ground.
- The player opens the match. Whoever took an end opens the next, and after a level end the other side opens.
- In a tie-break, any ball beats no ball. If every ball ties, the side that didn't just throw goes next, and an end that finishes that way is level, and scores nothing.
- The decisive throw is the one in the last end from which the winner always had enough points on the ground to win the match. It can be the loser's own mistake.

### The screen
- The sidebar lists each side's four nearest distances, though a tie-break can use all six.
- A preview only describes a throw's first hit.
- The start's marker never hides a ball. If one lies on that square, or would stop there in a preview of the whole outcome, the marker covers only its lower half.
- The match waits while the rules, the look back or a question are shown, or the terminal is too small. A pause that was running then starts afresh.
- If its input isn't the keyboard, or its output isn't the terminal, the program only says "boules: can't use the terminal: there's no terminal to read keys from or to draw on", and exits with code 1.

### Quitting
- A match is under way from the Enter that starts it until the screen shows that a side has won it, and again if throws of a won match are taken back. That includes the rival's turn, any rolling ball and the wait between ends, and looking back makes no difference to it.
- While a match is under way, q asks "Quit this match? It will be lost.", even on the page of rules or in a terminal that's too small. The key help then lists only the answers, and the game's other keys do nothing. At any other time, q quits at once. The exit code is 0 after q or y, and 130 after Ctrl-C.

### Hints, looking back and taking back
- A hint stays on the screen through a look back, and through a key that leaves the throw as it is, such as Up on the top row. Changing the throw and changing it back doesn't bring the hint back.
- Only the first h of a turn waits for the champion to plan, even if the throw is changed or the look back is opened in between. In the look back, only the first h waits, for as long as it stays on that throw.
- In the look back, an end that has had no throw yet can't be reached. An arrow that has nowhere to go leaves the champion's choice on the screen.
- The champion's choice is shown with its own tracks, and with the scores, cards and distances that it would have left. Its sentence, such as "The champion would have lobbed an 8.", doesn't say what it hits. The champion "would have done the same" if it spends the same card, and leaves the jack and each side's balls on the same squares, whichever of a side's balls lies where.
- The question about taking throws back takes the place of "End 1, throw 2 of 5.". The key help then lists only the answers and q, and ? does nothing.
- Taking throws back keeps the choice of preview, but undoes every change of rival since the earliest of them, including a choice for an end that hasn't started. The question doesn't say so, since the sidebar beside it names the rival that will come back.
