# Notes

## Open questions
None.

## What must always hold
1. A collision never creates force.
2. Every throw comes to rest, with each ball on a square of its own, and no ball is lost.
3. The nearer ball wins, measured exactly by squared distance.
4. The side lying farther from the target throws next, for as long as it has balls.
5. Both sides get the same cards, and each card is thrown once in an end. The rival is no exception.
6. Nothing is left to luck: a throw does just what its preview showed, and the replay shows just what happened.
7. Apart from Ctrl-C, no single key ends a match that's under way.
8. Being asked whether to quit, and choosing to stay, changes nothing in the match or in the throw that's being set up.
9. A wedge's caption accounts for all of its force.
10. After taking throws back, the match plays on exactly as if they had never been made, apart from the counts of help.
11. Looking back shows just what happened, and by itself changes nothing.
12. A hint is always a throw that the player may make. A hint, or the champion's choice in the look back, is the champion's throw for just that position, whatever has been asked for, thrown or taken back before.
13. Changing the rival leaves the score, the balls, the next end's layout and who opens it as they were.
14. A rival that takes over makes just the throw that it would make in that position in any other match.
15. One rival plays the whole of an end, even if throws in it are taken back.
16. Declining to take throws back leaves the match, the counts and the chosen rival as they were.
17. Taking back returns to just before the throw that was being looked at, whether or not the champion's choice was showing.

## Other rules that a player would notice
- The pitch is 12 squares by 9, with boards all round, so no ball goes out of play. The jack moves like any other ball.
- A ball with 1 force left stops short of a rough square.
- A glancing hit is a ball on a diagonal that clips a ball beside its path. A ball that rolls straight passes its neighbors without touching them.
- In a glancing hit, the clipped ball gets the larger half of an odd force. It finishes moving before the other ball goes on.
- If the clipped ball's force rebounds to the ball that clipped it, that ball spends it first, and then its own half. The force that it's shown to have left counts both.
- A ball on a diagonal that clips two balls at once stops. Each of them gets half of its force, rounded down, and an odd 1 is lost. The one that's driven along the pitch finishes moving before the one that's driven across it starts. That order can change where the balls stop, when both forces rebound to the wedged ball.
- A wedge's caption says what each ball gets, and adds "and 1 is lost" if the force is odd. With a force of 1, it only says "and its last 1 is lost". That holds whichever ball wedges, in the preview, the throw and the replay. A preview only describes a throw's first hit.
- If the decisive throw ends in a wedge, its replay shows that caption for one more step before the result.
- A ball on a diagonal rebounds from a board before it clips a ball, and clips a ball before it hits one head-on.
- If the nearest balls tie, the next nearest decide, and any ball beats no ball. If every ball ties, the side that didn't just throw goes next, and an end that finishes that way scores nothing.
- The player opens the match. Whoever took an end opens the next, and after a level end the other side opens.
- The decisive throw is the one in the last end from which the winner always had enough points on the ground to win the match. It can be the loser's own mistake.
- The player picks a numbered ground, and the same keys always give the same match.
- Each end has its own layout, which follows from the ground's number and the end's. The jack's place can repeat.
- The sidebar lists each side's four nearest distances, though a tie-break can use all six.
- The start's marker never hides a ball. If one lies on that square, or would stop there in a preview of the whole outcome, the marker covers only its lower half.
- A new match offers the next ground.
- A match is under way from the Enter that starts it until the screen shows that a side has won it. That includes the rival's turn, any rolling ball and the wait between ends. Looking back doesn't change whether it's under way, but taking throws back puts a won match under way again.
- While a match is under way, q asks "Quit this match? It will be lost.", even on the page of rules or in a terminal that's too small. The key help then lists only the answers. y quits with exit code 0, n or Escape goes back to the screen that was there, and the game's other keys do nothing.
- Before a match starts, and once it's won, q quits at once. Ctrl-C always does, with exit code 130.
- If its input isn't the keyboard, or its output isn't the terminal, the program only says "boules: can't use the terminal: there's no terminal to read keys from or to draw on", and exits with code 1.
- The match waits while the rules, the look back or a question are shown, or the terminal is too small. A pause that was running then starts afresh.
- In the look back, an end that has had no throw yet can't be reached. An arrow that has nowhere to go leaves the champion's choice on the screen.
- A hint stays on the screen through a look back, and through a key that leaves the throw as it is, such as Up on the top row. Changing the throw and changing it back doesn't bring the hint back.
- Only the first h of a turn waits for the champion to plan, even if the throw is changed or the look back is opened in between. In the look back, only the first h waits, for as long as it stays on that throw.
- The champion "would have done the same" if it spends the same card, and leaves the jack and each side's balls on the same squares. Which of a side's balls lies where doesn't matter. The tracks that are drawn are still the champion's.
- "The champion would have lobbed an 8." doesn't say what that throw hits.
- With the champion's choice on the screen, the scores, cards and distances are those that it would have left.
- The question about taking throws back takes the place of "End 1, throw 2 of 5.". The key help then lists only the answers and q, and ? does nothing.
- Taking throws back leaves the choice of preview, by v, as it is.
- In the look back, the sidebar names the rival that played the end on the screen. A rival that's been chosen for the next end is still chosen when the look back closes.
- Taking throws back undoes every change of rival since the earliest of them, including a choice for an end that hasn't started. The question doesn't say so, since the sidebar beside it names the rival that will come back.
