# Notes

## Open questions
None.

## Rules that always hold
### Who may see and do what
- A visitor can only sign in or join.
- Anyone who is signed in can host up to 200 games in any 24 hours. Rematches count, and games that were called off don't.
- Whoever has a game's code can see its lobby and take a seat, until it starts. Then only its players can see it. Staff and admins see no more of a game than anyone else.
- Nobody is seated by someone else, or seated twice. A game has at most six seats, and one is its host's.
- The host plays, and knows no more about the history or the delays than anyone else. Only the host can add a robot, remove someone else, start the game or call it off.
- A person whom the host removed never has a seat in that game again, whether by its code or by asking for a rematch. That bars them from no other game, even its rematches. Nobody else is barred, so a robot can be added again, and someone who left by themselves can come back.
- A game's name, host, pace and wardrobe never change, and nor does whether it has calls. Once it has started its seats don't either, and it can't be called off.

### The game
- Each step of the history changes exactly one garment.
- Each delay is zero to three steps. At least one player has none, and at least one is late, though players may share a delay.
- The history and the delays stay fixed for the whole game, and every broadcast matches the history at exactly that player's delay.
- Until the game ends, a player sees only their own broadcasts so far, with no date on them. Nobody sees a delay, even their own.
- Each game is dealt afresh, at random. Neither a player's own broadcasts alone, a refusal, nor the kind of garment that's shown for a missed round hints at a delay.
- A *turn* is one of the eight rounds, or the guesses after them. Turns close one at a time, as soon as everyone has moved or someone goes on without the rest. Until then a player can change their move, and afterward they can't.
- Nobody is left behind before their own time is up, or before the time that their page gives them.
- Nobody can lie. Each round a player chooses a hat, a coat or shoes, and shows the one in their own broadcast. Nobody else sees it until the round closes.
- Nobody else sees a player's guesses until the game ends, and then nothing changes.
- The guesses that are scored are the last that a player sent, by the button, and their page never passes off others as sent. While the form differs from those, it warns that their earlier guesses count, and their own line in "Aliens" says "Changes not sent". They still count as ready, and rivals learn nothing of the changes.
- Nobody chooses a garment or guesses for another person.
- A robot plays by the same rules as a person, and knows only what a person in its seat would have seen by then.
- Saved games load and play on, and finished games keep their scores and places.

### Calls
- A *call* is a sealed bet on one seat's delay. It's made only by its own player, in a round that's open, in a game that has calls.
- A player can call each seat once a game, including their own. A call never changes, and can't be taken back.
- Until the game ends, nothing that a player is sent shows whether anyone else, person or robot, has made a call, or whether their own is right.
- A call isn't a move. It doesn't make a player ready, end their being away, or change anyone's time.
- A right call wins 8 in round 1, 7 in round 2, and so on down to 1 in round 8. A wrong call loses 8, whenever it was made.

### The running score
- A game is a rematch of at most one other, and that's settled as it opens.
- A rematch's *running score* counts the game that it's a rematch of, and so on back to the first, and the rematch itself once that's over. It counts each once and no others, and leaves out any that its reader didn't play in.
- It's exactly the sum of those results, and nobody gets another's points. A person is the same by their account, whichever seat they take, and a robot by its name.

### The page
- A garment whose name has one color that the page knows is drawn in it. A material (leather, denim, tweed, wooden, tinfoil or chrome) gives the color only if the name has none. No two garments of a kind look alike, since two that would are numbered.
- At any width from 320 up, a player can tell whose each row of the logbook is. A rival's row always has their face, and a seat number there is never cut off.

## Other rules
### Setting up
- A wardrobe has 2 to 8 each of hats, coats and shoes. Each name has up to 30 characters, and differs from the others of its kind. A game's own name has up to 60.
- A game has calls unless its host turns them off when setting it up, and the lobby says which. Games and lobbies that were saved before there were calls have none.
- In a code that's typed, only the letters and digits count, in either case.
- The host is asked before removing a person, whose page then says that they were removed and offers no seat. If that person leaves first, the host's question closes, or the host is told that nobody was removed.

### Time
- A round has 2 minutes in a live game, and a day in a slow one. The guesses get three times as long. Only the server's clock counts. Nothing happens when time runs out, except that a player who has moved may go on once it's up for everyone who hasn't.
- A player who is left behind shows a random garment from their broadcast, which can still be a scoop, or makes no guesses.
- A player who missed both of the last two rounds is *away*, until they choose a garment. They have a quarter of the time, from the round's start: 30 seconds in a live game, and 6 hours in a slow one. Their page says so. Everyone has the full time for the guesses.

### Making calls
- A player may call before or after choosing their garment, and may call several seats in one round. One whose choice of garment would close the round is warned to call first, unless they've already called every seat.
- The page asks first, and says what the call would win or lose. The call is for the round that the page showed when it asked. If that round has closed, the call is refused, and the page says so.
- A player sees their own calls on any device, during the rounds and beside their guesses. The results have a column for calls and list every one, by caller and then by round, unless the game has no calls.

### Points
- A player scores 5 for guessing their own delay, 2 for each rival's, and 2 for each rival who guesses theirs wrong. Someone who makes no guesses isn't fooled by anyone. Showing the garment that has just changed in your broadcast is a *scoop*, and your first three score 1 each.
- Guesses needn't include a delay of zero, so a player can hedge, and they may differ from the player's calls. A call fools nobody, and counts even if its player makes no guesses.
- Totals include calls. The winner, the places and "Past games" go by those totals, and equal totals share a place. A total can be below zero, and is then red in "Scores" and the running score.

### Robots
- A robot shows the garment that has been in its broadcast longest, except when it risks a scoop. Some never do.
- As each round opens, a robot compares each rival's garments with its own broadcasts, and rules out the leads at which they clash. It calls a seat once that leaves it only one delay, given that delays are zero to three, someone is on time and someone is late. It doesn't compare one rival's garments with another's, or use the rule that a step changes one garment.

### Rematches
- A finished game's button does the first of these that's possible, and takes the oldest rematch if several fit. It reads "Join the rematch" for the first two, and "Play again" for the last.
  1. It takes the player to a rematch of that game in which they have a seat, even one that's over.
  2. It seats them in one that hasn't started, isn't full and hasn't removed them.
  3. It opens a new one, which they host, with the finished game's name, wardrobe, pace and robots, and with calls if it had them.
- A rematch shows its running score in its lobby and its results, but not during the rounds or the guesses. There's a row for each alien who has a seat now, with how many of the counted games they played, how many they won, and their points. A shared first place is a win for each. The most points come first, and equal points go in seat order.
- A reader is told how many games their running score leaves out. One who played in none is told that, and gets no table.

### Names and pictures
- Names of players or of garments are the same if they differ only in case, in spacing or in marks that can't be seen.
- Players who have the same name are shown with their seats' numbers. If that still leaves two alike, everyone is.
- A long name is wrapped, so that it hides nobody's results. In the top bar and the logbook it's shortened.
- A garment is drawn in the style that its name gives, if the page knows it. A word for a style, a color or a material counts whatever punctuation is around it, and with an "s" or an "'s" after it. Part of a longer word doesn't, as in "tailored" or "cap'n".

### The logbook and the device
- The logbook marks the garment that the player showed in each closed round. A rival's garment that's slid past the first or last round stays readable in an extra column, with the round that it was shown in, and counts as neither a match nor a clash.
- The logbook shows only the garments' pictures on a phone, and wherever its columns are too narrow for a word in the ready-made wardrobes.
- How a player has slid the logbook's rows during play, guesses that they haven't sent, and a game that they haven't finished setting up are kept on their device only. In the results, the logbook always opens as it truly lines up.
