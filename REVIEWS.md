# Reviews

## 2027-01-08, after the running score
I found three small bugs. I saw no lost data, leaked secret, panic or wrong sum.

### What I tried
- **On the built server,** 250 random games and branching rematches among four accounts and the robots, with players asking for a rematch or moving at once, and 15 kills in mid-game. Every shown garment, total, place and running score agreed with a separate model. I also tried strangers, odd codes, and rounds, seats and bets out of range.
- **In Chromium against that server,** a rival's call or change of mind sent an open page nothing. I didn't measure how long replies take.
- **In scenes,** double clicks, lost and late requests, a lobby that starts or is called off while it's open, going from one finished game to another and back, an ended session, odd names, and pictures at 320 and 1280 wide.

### Bugs
1. **Robots often call later than NOTES.md says, or never.**
   - *Input:* three seats, and four garments of each kind, named a to d. In rounds 1 to 3 a robot's broadcasts have hats a, c and d, always with coat d and shoes d. One rival has shown coat c and then coat d. The other has shown hat a twice.
   - *Right answer:* it calls itself on time in round 3, for 6 points, since "a robot calls a seat as soon as what it has seen leaves that seat only one delay". Each rival is either behind it or three ahead. They can't both be three ahead, or the next step would change both the hat and the coat. Nor can just one be, or they'd be over three steps apart. So both are behind.
   - *What it did:* it called in round 4, for 5 points. In the random games of up to four seats, a search of every possible history found 771 times that a robot could be sure of a seat. It called 167 of those late, and 21 never. No call was wrong or too soon.
2. **A garment's color or style is ignored if it's in brackets or quotes, or has an apostrophe.**
   - *Input:* host a game whose first hats are "Bowler (blue)" and "Bowler (red)", and where no other hat is red or blue. Or add "Bowler (red)" and "Witch's hat" to "Bare essentials", after "Bowler (blue)".
   - *Right answer:* a blue bowler, a red one and a witch's hat. NOTES.md says that a garment is drawn by the color and the style in its name, and the page knows all of those words.
   - *What it did:* in the first game the blue bowler is red and the red one is blue. In the second the red one is yellow, and the witch's hat is a beanie. A phone's logbook has only the pictures, so it can mislead a player.
3. **A right-to-left name scrambles its delay in "What Earth really wore".**
   - *Input:* two players are named "שרה", and the one in seat 5 is three steps late.
   - *Right answer:* their bar has the name, and then "3 steps late".
   - *What it did:* from left to right, the bar has "3", the name, and then "steps late".

### For the owner to decide
These follow NOTES.md or README.md, but could hurt a player.
- **Two people in one lobby can see different leaders.** This is the open question in NOTES.md, and it doesn't only affect newcomers. Ann, Bo and Cy score 1, 12 and 11. Cy sits out the rematch, where Ann scores 7 and Bo −10, and comes back for the third game. Ann's table has Cy 11, Ann 8 and Bo 2, as the ticket asks. Cy's has Bo 12, Cy 11 and Ann 1, and says that it leaves out a game.
- **A rematch whose host walks away ends the running score.** Ann opens one and never starts it. Three days later Bo can't start it, and if he leaves, "Join the rematch" seats him there again. He can host a new game, but that counts from nothing.
- **An outage uses up a player's time.** Ann moves in a live game, and the server is then down for three minutes. As soon as it's back she can go on without Bo, who couldn't have moved.
- **A name can be made to look like another's.** "Bo" and "oB" after the invisible mark U+202E both show as "Bo", with no seat numbers. Only their aliens' colors differ, so the host could remove the wrong one for good.
- **One person with two accounts** can take two seats, and compare two broadcasts.

## 2027-01-08, a second look
I looked where the review above didn't, and found three more small bugs, all on the page. I saw no lost game, leaked secret, panic or wrong sum. The code hasn't changed, so the bugs above are still open.

### What I tried
- **Upgrades.** I built five earlier releases, back to the first, saved lobbies, games and rematches in each, and opened them with this one. They kept their seats, scores and places, and played on.
- **Accounts,** on the built server: joining from a game's link, wrong and repeated codes, reset links, invitations, staff who overstep, and a player who is disabled in mid-game.
- **In Chromium against that server:** two people on one device, one person on two, eight tabs, double clicks and taps, a held key, mistakes and drafts in the host's form, 180 past games, high contrast, and 17 widths from 320 to 1440.
- **A release build** over plain HTTP under a local network's name, and a saved log that's cut short. Mailed links were right through a local relay. I couldn't try `stet deploy docker` or `out/backup`, since this machine lacks their tools.
- **How long a game takes to fetch.** Over 12,000 replies it was 450 µs whether or not a rival had made calls. I didn't time moves.

### Bugs
1. **A garment's material overrules the color in its name.** This isn't bug 2 above, since these names are plain words.
   - *Input:* host a game with "Black leather boots", "Brown leather boots", "White denim jacket", "Black denim jacket" and "Grey tweed cap".
   - *Right answer:* they're black, brown, white, black and grey. The form says "Name a color and a style … and that's how it's drawn", NOTES.md agrees, and the page knows all of those colors.
   - *What it did:* both boots are brown and both jackets are blue, so each pair is numbered 1 and 2. The cap is brown. A phone's logbook has only the pictures, so a player who looks for the black boots won't find them.
2. **The logbook cuts off the seat numbers of rivals who share a name.**
   - *Input:* Ann plays against two people named "Christopher", on a phone that's 390 wide.
   - *Right answer:* their rows have "(2)" and "(3)", however the names are shortened. NOTES.md says that players who have the same name are shown with their seats' numbers, and calls and guesses go by those.
   - *What it did:* both rows read "Christophe…". A phone's logbook has no faces, so only their order and the color of "level with you" say who is who. Two named "Christopher Smith" are cut short even at 1280 wide.
3. **On a tablet, the logbook breaks short words.**
   - *Input:* finish a game with "Earth classics" in which you were on time and a rival was three steps late. Look at its logbook at 834 wide.
   - *Right answer:* whole words, or only the pictures, as on a phone. The ticket had "Zor / p" mended for the same reason.
   - *What it did:* "Purpl / e cape", "Green beani / e" and "Green wellie / s". It still breaks "sneakers" at 932 wide, and is right at 1024.

### For the owner to decide
- **A changed guess is dropped without a word unless it's sent again.** Ann sends 0 and 1, and then changes the form to 1 and 0. Her button goes back to "Send my guesses", but the page still says "Ready" and "You can change your mind until everyone is ready". Bo guesses, and her first guesses are scored. A change of garment needs no second step.
- **Signing out erases a player's logbook slides and unsent guesses.** NOTES.md says only that they're kept on the device. Two people who share one for a slow game lose theirs at each swap. Neither sees the other's.
- **A comma splits a garment in two.** Typing "Red, white and blue cap" adds the hats "Red" and "white and blue cap". Neither the form nor NOTES.md says so.
- **A game's link doesn't work in "Game code".** It's what "Copy link" gives the host to send. Pasted there, it gets "There's no game with that code. It may have been called off."
- **A robot can guess against its own call,** though it only calls when it's sure. That happened for 9 of 1,802 calls.
- **Nobody is mailed when a slow game starts or it's their move,** as README.md says. So someone who took a seat days ago can be left behind without knowing that it began.
- **Games are kept for good,** as README.md says. Ten accounts that each started 200 of the largest added 20 MB to the server's memory, and could do so every day.
