# Reviews

## 2027-01-07, at e56eb03
**No bug found.**

### What I tried
- I played 215 matches, about 12,500 throws, on the built program at 80 by 24, against a separate model of the rules in README.md and NOTES.md. They mixed random grounds, hints, random throws and throws with the most hits (71 of mine began with a wedge), changes of rival, stray keys, staying after q, looking back, the champion's choice, and 192 takings back, also from won matches.
- The screen always agreed with the model on the balls, scores, cards, distances, counts of help, the rival's name, who throws next, both previews, the commentary, the decisive throw and the next menu. The novice and the regular always made the model's throw, whether or not they had taken over.
- By hand: sizes from 1 by 1 to 500 by 200 in mid-match, pasted text, keys with modifiers, invalid bytes, Ctrl-Z while a ball rolls, Ctrl-C, SIGTERM, NO_COLOR, no terminal, and a replay at its own pace.
- Not tried: an end that finishes level, which I didn't set up. The model checked that the champion's throws are allowed and shown truly, but not that they're its best.

### For the owner to decide
- **Taking back a throw undoes a later change of rival, and its question doesn't say so.** This is the open question in NOTES.md. Press Enter, play end 1 with h and Enter, and press Up for "Rival: Novice". Press b and Enter. It asks only "Take back 1 throw, and play on from there?". Press y, Enter to make the same throw, and n. End 2 is against the regular, and that can't be changed until it's over. The sidebar does name the regular and README.md gives the rule, but the ticket says "until I change it again". Should the choice stay, or the question mention it?

### Noticed
- Each press of h works the hint out again, which takes about 50 ms at the start of an end, and later keys wait behind it. Holding h for 3 s left the game 1 s behind, and Ctrl-C after 60 presses at once took 3 s.
