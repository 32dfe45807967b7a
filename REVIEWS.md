# Reviews

## 2027-01-07, at e56eb03
**No bug found.**

### What I tried
- I played 215 matches, about 12,500 throws, on the built program at 80 by 24, against a separate model of the rules in README.md and NOTES.md. They mixed random grounds, hints, random throws and throws with the most hits (71 of mine began with a wedge), changes of rival, stray keys, staying after q, looking back, the champion's choice, and 192 takings back, also from won matches.
- The screen always agreed with the model on the balls, scores, cards, distances, counts of help, the rival's name, who throws next, both previews, the commentary, the decisive throw and the next menu. The novice and the regular always made the model's throw, whether or not they had taken over.
- By hand: sizes from 1 by 1 to 500 by 200 in mid-match, pasted text, keys with modifiers, invalid bytes, Ctrl-Z while a ball rolls, Ctrl-C, SIGTERM, NO_COLOR, no terminal, and a replay at its own pace.
- Not tried: an end that finishes level, which I didn't set up. The model checked that the champion's throws are allowed and shown truly, but not that they're its best.

### For the owner to decide
- **Taking back a throw undoes a later change of rival, and its question doesn't say so.** This is the open question in NOTES.md. Press Enter, play end 1 with h and Enter, and press Up for "Rival: Novice". Press b and Enter. It asks only "Take back 1 throw, and play on from there?". Press y, Enter to make the same throw, and n. End 2 is against the regular, and that can't be changed until it's over. The sidebar does name the regular and README.md gives the rule, but the ticket says "until I change it again". Should the choice stay, or the question mention it?

### Noticed
- Each press of h works the hint out again, which takes about 50 ms at the start of an end, and later keys wait behind it. Holding h for 3 s left the game 1 s behind, and Ctrl-C after 60 presses at once took 3 s.

## 2027-01-07, second review, at 1e4dbfe
**No bug found.** I looked where the review above didn't, on the built program at 80 by 24.

### What I tried
- **Level ends.** I searched out and played 8, against the novice and the regular, with 4 in a row in one match. Each scored nothing, and the other side opened the next. Looking back at one, the champion's choice in it, taking it back from a won match and changing the rival after it were all right. To see one, play the novice on ground 1, with each start as (column, row): lob 6 straight from (1, 5), lob 7 straight from (1, 6), roll 8 up from (1, 2), lob 9 down from (1, 4), lob 5 straight from (1, 6), and roll 4 up from (0, 8).
- **The champion's choices.** I played all 99 grounds by hints against each rival, 18,816 throws in all. Every hint and every rival's throw spent the card, and left the balls, as a separate model did. The model's planning follows src/rival.stet, so this shows that the champion keeps to its plan, and not that no better throw exists.
- **The rivals' order, and the grounds.** Hints won 99 of 99 matches against the novice, 99 against the regular and 49 against the champion. In the model, the regular took 1,512 of 1,750 ends from the novice. The 875 layouts that came up were all different, and each was the same against every rival.
- **Throws as they're watched.** In 30 more matches I compared the balls and the caption in every frame of 1,416 throws at their own pace, with up to 12 hits in a throw, and in every step of each replay. All agreed with the model, including lobs in the air and the force that's said to be left.
- **Timing.** A held key doesn't slow a throw. The rival's pause waits, and starts afresh, behind the rules, the question about quitting and a terminal that's too small.
- **The terminal.** Single bytes at my turn, mouse clicks and the wheel all over the screen, keypad keys, two quick Escapes, 16 colors, a size of 0 by 0, output that isn't read for 3 s, closing the terminal in mid-match, and piped input or output. It uses no CPU while it waits for a key, and 3,000 takings back left its memory at about 3 MB.
- Not tried: a level end against the champion.

### For the owner to decide
Nothing new. The question above, about taking back a change of rival, is still open.

### Noticed
- `echo q | tmp/main` is rightly refused, but its message, "can't use the terminal: the path or the operation is invalid", doesn't say that the input has to be the keyboard.
