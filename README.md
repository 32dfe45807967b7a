# Boules on Squared Gravel
A bowling contest without aim or luck. You and a computer rival throw steel balls across a grid, and try to leave them nearest the small wooden target, the jack. The first to 7 points wins, and the match ends with a replay of the decisive throw.

It needs a terminal of at least 80 by 24, and reads its keys from there, not from a pipe or a file. To build and run it:

    stet build
    tmp/main

## How to play
Choose one of three rivals and one of 99 grounds, and press Enter. In each *end*, both sides throw six balls, with the cards 4 to 9, once each.

| Key | What it does |
|-|-|
| Arrows | Move the starting square, within the first two columns |
| d | Change the direction: straight, or either diagonal |
| 4 to 9 | Pick a card, which is the ball's force |
| l | Roll or lob |
| v | Preview the throw as far as its first hit, or its whole outcome |
| Enter | Throw |
| h | Get a hint |
| b | Look back over the match |
| Space | Skip a pause or a rolling ball |
| Up, Down | Between ends, change the rival |
| n, r | Start the next end or match, and watch the replay again |
| ? | Show the rules |
| q | Quit. During a match it asks first: y quits, and n or Escape goes back |
| Ctrl-C | Quit at once |

- **Rolling.** A smooth square costs 1 force, a rough one 2, and a rebound from a board 1.
- **Lobbing.** The ball flies over everything, and lands with 2 left to roll. If a board is in the way or that square is taken, it drops on the last free square before it, and keeps the unused distance.
- **A head-on hit** stops the ball, and the struck ball inherits its force. That passes through a whole row of balls.
- **A glancing hit** happens when a ball on a diagonal clips one beside its path. They part at a right angle, and split the force. The clipped ball gets the larger half.
- **A wedge** happens when a ball clips two at once. It stops, each of the two gets half of its force, and an odd 1 is lost.
- **Nearness** is squared distance. If the nearest balls tie, the next nearest decide. The side lying farther throws next, for as long as it has balls.
- **Scoring.** Each ball that's nearer than all of the other side's is a point. An end that's won on a tie-break is worth one.

## Changing the rival
While the game waits for n to start the next end, Up and Down go round the novice, the regular and the champion, and the sidebar names your choice at once. That rival plays from the next end on, until you change it again. It takes over the score as it stands, and opens the end if the rival was due to.

You may change as often as you like, and it counts as neither a hint nor a retry. The rival can't be changed during an end or once the match is won, and the ground stays the same for the whole match. The menu for a new match starts on the rival that the last one finished with.

## Learning from a match
**Hints.** At your turn, h sets up the throw that the champion would choose with your cards, whichever rival you're playing. It doesn't throw, so you can preview it or change it first.

**Looking back.** Once the match has had a throw, b shows the latest one, with its tracks and its commentary, and the scores, cards and distances as they stood just after it. The sidebar names the rival that played that end. It works at your turn, between ends and once the match is won, even during the replay. The match waits meanwhile.

| Key | What it does in the look back |
|-|-|
| Left, Right | Step through both sides' throws, across ends |
| Up, Down | Go to the first throw of the previous or the next end |
| h | On a throw of yours, show the champion's choice in its place, or yours again |
| Enter | On a throw of yours, try it again |
| Escape, b | Go back to the screen that was there |

**Trying again.** Enter asks whether to take back that throw and every later one, by either side. y takes them back, and n or Escape returns to the look back. It's then your turn, with the throw that you really made set up, and the match plays on as if those throws had never been made. That goes for a match that was won, too. If you've changed the rival since, the one that played that end comes back.

**Counting help.** Under your distances, the sidebar counts the whole match's hints and retries, each once it's above 0. A turn counts one hint however often you press h, and h in the look back counts nothing. Each taking back counts one retry, begins a new turn and lowers neither count. A new match clears both.

## What's proved
The proofs cover what the game works out. Showing it on the screen is only tested, and so is which key does what, apart from the few rules about keys below.

**A throw**
- It starts with no more force than its card, and the total never grows. The distances that it shifts the balls add up to no more than the card, with a diagonal step counted as one square.
- A lob lands on the farthest free square that leaves it 2 or more, and keeps the rest of its card.
- A ball hits whatever is in its way, and pays 1 for a smooth square, 2 for a rough one and 1 for a rebound. No other ball moves meanwhile.
- A head-on hit passes all of the force to the ball that's in the way. A glancing hit or a wedge gives the shares, the headings and the order that NOTES.md describes.
- Every throw comes to rest. No two balls ever share a square, and no ball is lost or changes sides.

**An end**
- The side whose ball is nearest, by squared distance, holds the end, and the next nearest break a tie. It holds a point for each ball that beats all of the other side's, or one for a tie-break.
- The other side throws next if it has a ball. If every ball ties, the sides take turns. An end goes on until both have thrown every card.
- Neither side throws a card twice in an end, throws out of turn, or starts anywhere but on a free starting square.
- There's always a free starting square, and the rival never runs out of throws to choose from while it has a card.

**A match**
- A side's score is the sum of the finished ends that it took. It wins exactly when that reaches 7.
- Each end is laid out from the match's ground number and its own. Whoever took an end opens the next, and after a level end the opening changes sides.
- A match that's won has a decisive throw. Before that throw, the winner didn't hold enough points to reach 7. After it, and after every later throw, it did.
- Pressing q never by itself quits a match that has started and that neither side has won. That it asks instead, and that no other key quits, is only tested.

**Changing the rival**
- Choosing a rival with Up and Down changes nothing but that choice. The next end's layout and opener, and the score, follow the rules above whichever rival is chosen.
- Starting a match or an end gives it the chosen rival, and leaves the earlier ends with theirs.
- The rival's throw is worked out from just the end as it stands and that end's rival, so one that takes over throws as it would in any other match.
- The keys and timers that play the match never change the choice of rival during an end, or once a side has won. The one exception is a y that takes throws back.

**Previews and replays**
- A preview, a throw and a replay are each drawn from a *film*, which is the throw worked out step by step. A film has every step on the ground, in order, and ends where the throw really leaves the balls.
- A wedge's step accounts for all of its force, as two equal shares and at most 1 that's lost. Putting that into a caption is only tested.
- A throw plays the same film as its preview, and watching it leaves the same match as skipping it.
- The replay starts the decisive throw's film from its beginning, and that film ends with the balls where the throw left them in the match. Playing it through is only tested.

**Hints, looking back and trying again**
- A hint is the champion's throw for just that position, whatever you've asked for, thrown or taken back before. It's a throw that you may make, and it leaves the match as it is.
- The champion's choice in the look back is likewise its throw for the end as it stood just before yours.
- Rewinding a match to any earlier point gives exactly the match that stood there, whatever has been thrown since.
- Taking throws back rewinds the match to just before the throw that the look back is on, and sets that throw up as it was really made. It brings back the rival that played that end, counts one retry, and leaves the count of hints as it is. Of the look back's keys, only the arrows go to another throw, so showing the champion's choice doesn't change which is taken back.
- Opening the look back, using its keys and closing it change nothing else in the game. Nor does declining to take throws back, so the match, the counts and the chosen rival stay as they were.
- When the look back goes to a throw, it has that throw as it was made, and the balls where it left them. Which throw each key goes to, and the scores and cards beside it, are only tested.

## What's only tested
- **The screen and keys:** drawing the pitch and a film, the sidebar, the commentary, the pacing, and that each key or timer does the right thing, including which rival or ground an arrow chooses, which rival the sidebar names, and that staying after q changes nothing.
- **Help:** where the champion's choice leaves the balls in the look back and whether it's the same as yours, how long a hint shows, the counting of hints, and the number of throws in the question.
- **Keeping up:** that asking again for a hint or the champion's choice is quick, and that no repeated key holds up Ctrl-C on a screen that's waiting for you.
- **The terminal:** putting it back, and refusing input or output that's somewhere else.
- **A film's details:** a lob's path through the air, the force that's shown, and which balls are said to move or be hit.
- **The grounds:** where the rough and the jack are put.
- **The rivals' skill:** that the novice only rolls straight, that the regular misses no points, and that each level beats the one below.

The proofs don't rule out a panic in the interface or in the rival's planning. These rules are checked on every call as the program runs, and not proved:
- The next end starts only once this one is over, and never after a side has won.
- Only a throw that's under way is finished, and only a match that's been won is replayed.
- A match is rewound only to a point that it has reached.

## The code
| In src/ | What they have |
|-|-|
| grid, ground, pitch, throw | Squares, gravel, the balls at rest, and a turn's choices |
| motion, measure | How a throw plays out, and who lies nearer |
| laws | What a throw has to do, written apart from motion for its claims |
| end, contest, rival | Turns and cards, the match, and the computer's choice |
| film, words | A throw as scenes, and their commentary |
| adviser | The champion's throw in your place, which is kept so that asking again is quick |
| look_back | Which past throw is on the screen, or the champion's choice in its place |
| app, view, sidebar, picture, rules, main | The interface |
