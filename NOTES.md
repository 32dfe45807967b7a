# Notes

## Open questions
SPEC.md is a short brief, so these are decisions that the owner may want to change.
- **What is a glancing hit on a grid?** Here it's a ball on a diagonal that clips a ball beside its path. A ball that rolls straight passes its neighbors without touching them.
- **Who lies farther when the nearest balls tie?** That's common on a grid, so the next nearest balls decide. If all of them tie, the sides take turns.
- **Which throw is decisive?** The one in the last end from which the winner always had enough points on the ground to win the match. It can be the loser's own mistake.
- **Does "without luck" allow a random pitch?** Here it doesn't. The player picks a numbered ground, and the same keys always give the same match.
- **May a wedge lose force?** A ball that clips two balls at once stops, and an odd 1 is lost, so a force of 1 moves neither. SPEC.md and the page of rules only say that a glancing hit splits the force. The odd 1 could go to one of the two instead.
- **Should q ask before it ends a match?** Here it doesn't, and nothing is saved, so one stray key loses the match.

## What must always hold
1. A collision never creates force.
2. Every throw comes to rest, with each ball on a square of its own, and no ball is lost.
3. The nearer ball wins, measured exactly by squared distance.
4. The side lying farther from the target throws next, for as long as it has balls.
5. Both sides get the same cards, and each card is thrown once in an end. The rival is no exception.
6. Nothing is left to luck: a throw does just what its preview showed, and the replay shows just what happened.

## Other rules that a player would notice
- The pitch is 12 squares by 9, with boards all round, so no ball goes out of play. The jack moves like any other ball.
- A ball with 1 force left stops short of a rough square.
- In a glancing hit, the clipped ball gets the larger half of an odd force. It finishes moving before the other ball goes on.
- If the clipped ball's force rebounds to the ball that clipped it, that ball spends it first, and then its own half. The force that it's shown to have left counts both.
- A ball on a diagonal that clips two balls at once stops. Each of them gets half of its force, rounded down. The one that's driven along the pitch finishes moving before the one that's driven across it starts. That order can change where the balls stop, when both forces rebound to the wedged ball.
- A ball on a diagonal rebounds from a board before it clips a ball, and clips a ball before it hits one head-on.
- In a tie-break, any ball beats no ball. If every ball ties, the side that didn't just throw goes next, and an end that finishes that way scores nothing.
- The player opens the match. Whoever took an end opens the next, and after a level end the other side opens.
- Each end has its own layout, which follows from the ground's number and the end's. The jack's place can repeat.
- The sidebar lists each side's four nearest distances, though a tie-break can use all six.
- The start's marker never hides a ball. If one lies on that square, or would stop there in a preview of the whole outcome, the marker covers only its lower half.
- A new match offers the next ground.
- The match waits while the rules are shown or the terminal is too small.
