# Boules on Squared Gravel
This is a bowling game for the terminal, with no aim and no luck. You and a computer rival throw steel balls across a grid, and try to leave them nearest a small wooden target, the *jack*. Each throw spends a numbered card, which says how much force the ball has. The first side to score 7 points wins, and the match ends with a replay of the decisive throw.

To build the game and start it, run these commands in this folder:

    stet build
    tmp/main

It needs a terminal of at least 80 columns by 24 rows, and it reads its keys from there, not from a pipe or a file.

## A first game
The game opens on a menu, which offers the regular rival and ground 1. The same keys always give the same match, so you can win this one by following the hints. The words appear below the pitch.

| What you do | What the screen then says |
|-|-|
| Press Enter to start. | "You open this end." |
| Press h for a hint. | "Hint: roll the 4." and "Your ball stops at distance² 2." |
| Press Enter to throw, and wait for the rival's answer. | "The rival lobbed a 6 into two balls. The rival holds 1 point." |
| Press h and Enter at each of your five other turns. | "You take the end.", and the score is 2 to 0. |
| Press n, and play the second end in the same way. | "You take the end.", and the score is 5 to 0. |
| Press n, play the third end in the same way, and watch the replay. | "That throw decided it. You win the match, 8 to 0!" |

Then press q to quit, or n for a new match.

## How to play
In the menu, Up and Down choose one of three rivals, Left and Right choose one of 99 grounds, and Enter starts the match. A match is played in rounds, which are called *ends*. In each end, both sides throw six balls, using the cards 4 to 9 once each. The screen previews your throw as you set it up.

| Key | What it does |
|-|-|
| Arrows | Move the starting square, within the first two columns |
| d | Change the direction: straight, or either diagonal |
| 4 to 9 | Pick a card, which is the ball's force |
| l | Roll or lob |
| v | Preview the throw as far as its first hit, or its whole outcome |
| Enter | Throw |
| h | Get a hint |
| b | Look back over the match |
| Space | Skip a pause or a rolling ball |
| Up, Down | Between ends, change the rival |
| n, r | Start the next end or match, and watch the replay again |
| ? | Show the rules |
| q | Quit. During a match it asks first: y quits, and n or Escape goes back |
| Ctrl-C | Quit at once |

- **Rolling.** A smooth square costs 1 force, a rough one 2, and a rebound from a board 1.
- **Lobbing.** The ball flies over everything, and lands with 2 left to roll. If a board is in the way or that square is taken, it drops on the last free square before it, and keeps the unused distance.
- **A head-on hit** stops the ball, and the struck ball inherits its force. That passes through a whole row of balls.
- **A glancing hit** happens when a ball on a diagonal clips one beside its path. They part at a right angle, and split the force. The clipped ball gets the larger half.
- **A wedge** happens when a ball clips two at once. It stops, each of the two gets half of its force, and an odd 1 is lost.
- **Nearness** is squared distance. If the nearest balls tie, the next nearest decide. The side lying farther throws next, for as long as it has balls.
- **Scoring.** Each ball that's nearer than all of the other side's is a point. An end that's won on a tie-break is worth one.

## Changing the rival
While the game waits for n to start the next end, Up and Down go round the novice, the regular and the champion, and the sidebar names your choice at once. That rival plays from the next end on, until you change it again. It takes over the score as it stands, and opens the end if the rival was due to.

You may change as often as you like, and it counts as neither a hint nor a retry. The rival can't be changed during an end or once the match is won, and the ground stays the same for the whole match. The menu for a new match starts on the rival that the last one finished with.

## Learning from a match
**Hints.** At your turn, h sets up the throw that the champion would choose with your cards, whichever rival you're playing. It doesn't throw, so you can preview it or change it first.

**Looking back.** Once the match has had a throw, b shows the latest one, with its tracks and its commentary, and the scores, cards and distances as they stood just after it. The sidebar names the rival that played that end. It works at your turn, between ends and once the match is won, even during the replay. The match waits meanwhile.

| Key | What it does in the look back |
|-|-|
| Left, Right | Step through both sides' throws, across ends |
| Up, Down | Go to the first throw of the previous or the next end |
| h | On a throw of yours, show the champion's choice in its place, or yours again |
| Enter | On a throw of yours, try it again |
| Escape, b | Go back to the screen that was there |

**Trying again.** Enter asks whether to take back that throw and every later one, by either side. y takes them back, and n or Escape returns to the look back. It's then your turn, with the throw that you really made set up, and the match plays on as if those throws had never been made. That goes for a match that was won, too. If you've changed the rival since, the one that played that end comes back.

**Counting help.** Under your distances, the sidebar counts the whole match's hints and retries, each once it's above 0. A turn counts one hint however often you press h, and h in the look back counts nothing. Each taking back counts one retry, begins a new turn and lowers neither count. A new match clears both.

## What's proved, and what's only tested
A rule that's *proved* has been checked by the compiler for every possible case. One that's *only tested* has been tried on examples. The proofs cover what the game works out, and the tests cover how it's shown.

### Proved
- **Throws.** Balls roll, land, rebound and hit each other by the rules here and in NOTES.md, and no force is ever created. Every throw comes to rest, with no ball lost and no two on one square.
- **Ends.** The nearer side holds the end and scores as described above, and the farther side throws next while it has a ball. Neither side can throw out of turn, use a card twice or start anywhere but on a free starting square, of which there is always at least one.
- **Matches.** A side's score is the sum of its points from the finished ends, and it wins exactly when that reaches 7. The right side opens each end, and every match that's won has a decisive throw.
- **Previews and replays.** A throw goes through the same steps as its preview, and leaves the same match whether you watch it or skip it. The replay is given the steps of the decisive throw.
- **Hints.** A hint is a throw that you may make. Both it and the champion's choice in the look back are the champion's throw for just that position.
- **Looking back.** The look back has each throw as it was made. Using it changes nothing else in the game, and nor does declining to take throws back.
- **Trying again.** Taking back restores exactly the match that stood before the throw that you're looking at, with that end's rival, and counts one retry.
- **Changing the rival.** Choosing a rival changes nothing else, and takes effect with the next end. A rival's throw depends only on its level and on the end as it stands.
- **Quitting.** Pressing q never by itself quits a match that has started and that neither side has won.

Each proof is a `claim` beside the code that it's about. `stet prove --list-claims` prints them all in full.

### Only tested
- **The screen.** Drawing the pitch, the sidebar and the commentary is only tested, and so are the pacing and the details of a throw as it's shown, such as a lob's flight and the force that's left.
- **The keys.** Apart from the rules above, it's only tested that each key and timer does the right thing. That includes which throw, rival or ground an arrow goes to, that q asks first, and that staying changes nothing.
- **Help.** How long a hint shows, how hints are counted, and the scores and cards in the look back are only tested. So are where the champion's choice leaves the balls, whether it's the same as yours, and how many throws the question offers to take back.
- **The grounds and the rivals' skill.** Tests check where the rough and the jack are put, that the novice only rolls straight, that the regular misses no points, and that each rival beats the one below.
- **The terminal.** Tests check that it's put back afterwards, that a pipe or a file is refused, and that a repeated key doesn't hold up Ctrl-C on a screen that's waiting for you.

The proofs don't rule out a panic in the interface or in the rival's planning. A few rules aren't proved, but are checked on every call as the program runs. The next end starts only once this one is over and nobody has won. Only a throw that's under way is finished, only a won match is replayed, and a match is rewound only to a point that it has reached.

### Running the proofs and tests
While you work, `stet test` runs the tests quickly. These two commands check everything, including the scripts in test/, and both have to pass before a change lands:

    stet prove --thorough
    stet test --thorough --scripts

## The code
SPEC.md is the game's brief, and NOTES.md has the rules that must always hold and the finer ones that aren't given here.

| In src/ | What they have |
|-|-|
| grid, ground, pitch, throw | Squares, gravel, the balls at rest, and a turn's choices |
| motion, measure | How a throw plays out, and who lies nearer |
| laws | What a throw has to do, written apart from motion for its claims |
| end, contest, rival | Turns and cards, the match, and the computer's choice |
| film, replay | A throw as a series of scenes, and the decisive one as it's shown again |
| app, setup | The interface's state, by how long each part lasts, and the throw that's being set up |
| adviser | The champion's throw in your place, which is kept so that asking again is quick |
| look_back | Which past throw is on the screen, or the champion's choice in its place |
| controls | What each key and timer does |
| view, sidebar, picture, rules | The layout, the column beside the pitch, the pitch itself, and the page of rules |
| commentary, words | What's said below the pitch at each stage, and the sentences for it |
| main | The command line, and taking over the terminal |

| Tests | What they have |
|-|-|
| src/NAME.tests | The tests of the module with that name |
| src/arguments.tests | The tests of the command line |
| src/sketch.tests, src/moves.tests | Helpers that write a pitch as text, and that play throws without the screen |
| src/play/ | Tests that type keys and read the screen, with a file for each subject. Their helpers are player, keys and reading |
| test/ | Scripts that run the built program on a real terminal |
