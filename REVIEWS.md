# Reviews

## 2027-01-08, after the running score
I found three small bugs. I saw no lost data, leaked secret, panic or wrong sum.

### What I tried
- **On the built server,** 250 random games and branching rematches among four accounts and the robots, with players asking for a rematch or moving at once, and 15 kills in mid-game. Every shown garment, total, place and running score agreed with a separate model. I also tried strangers, odd codes, and rounds, seats and bets out of range.
- **In Chromium against that server,** a rival's call or change of mind sent an open page nothing. I didn't measure how long replies take.
- **In scenes,** double clicks, lost and late requests, a lobby that starts or is called off while it's open, going from one finished game to another and back, an ended session, odd names, and pictures at 320 and 1280 wide.

### Bugs
1. **Robots often call later than NOTES.md says, or never.**
   - *Input:* three seats, and four garments of each kind, named a to d. In rounds 1 to 3 a robot's broadcasts have hats a, c and d, always with coat d and shoes d. One rival has shown coat c and then coat d. The other has shown hat a twice.
   - *Right answer:* it calls itself on time in round 3, for 6 points, since "a robot calls a seat as soon as what it has seen leaves that seat only one delay". Each rival is either behind it or three ahead. They can't both be three ahead, or the next step would change both the hat and the coat. Nor can just one be, or they'd be over three steps apart. So both are behind.
   - *What it did:* it called in round 4, for 5 points. In the random games of up to four seats, a search of every possible history found 771 times that a robot could be sure of a seat. It called 167 of those late, and 21 never. No call was wrong or too soon.
2. **A garment's color or style is ignored if it's in brackets or quotes, or has an apostrophe.**
   - *Input:* host a game whose first hats are "Bowler (blue)" and "Bowler (red)", and where no other hat is red or blue. Or add "Bowler (red)" and "Witch's hat" to "Bare essentials", after "Bowler (blue)".
   - *Right answer:* a blue bowler, a red one and a witch's hat. NOTES.md says that a garment is drawn by the color and the style in its name, and the page knows all of those words.
   - *What it did:* in the first game the blue bowler is red and the red one is blue. In the second the red one is yellow, and the witch's hat is a beanie. A phone's logbook has only the pictures, so it can mislead a player.
3. **A right-to-left name scrambles its delay in "What Earth really wore".**
   - *Input:* two players are named "שרה", and the one in seat 5 is three steps late.
   - *Right answer:* their bar has the name, and then "3 steps late".
   - *What it did:* from left to right, the bar has "3", the name, and then "steps late".

### For the owner to decide
These follow NOTES.md or README.md, but could hurt a player.
- **Two people in one lobby can see different leaders.** This is the open question in NOTES.md, and it doesn't only affect newcomers. Ann, Bo and Cy score 1, 12 and 11. Cy sits out the rematch, where Ann scores 7 and Bo −10, and comes back for the third game. Ann's table has Cy 11, Ann 8 and Bo 2, as the ticket asks. Cy's has Bo 12, Cy 11 and Ann 1, and says that it leaves out a game.
- **A rematch whose host walks away ends the running score.** Ann opens one and never starts it. Three days later Bo can't start it, and if he leaves, "Join the rematch" seats him there again. He can host a new game, but that counts from nothing.
- **An outage uses up a player's time.** Ann moves in a live game, and the server is then down for three minutes. As soon as it's back she can go on without Bo, who couldn't have moved.
- **A name can be made to look like another's.** "Bo" and "oB" after the invisible mark U+202E both show as "Bo", with no seat numbers. Only their aliens' colors differ, so the host could remove the wrong one for good.
- **One person with two accounts** can take two seats, and compare two broadcasts.
