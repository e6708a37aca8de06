# Notes

## Open questions
None.

## Rules that always hold
### Who may see and do what
- A visitor can only sign in or join.
- Anyone who is signed in can host up to 200 games in any 24 hours. Rematches count, and games that were called off don't.
- Whoever has a game's code can see its lobby until it starts, and take a seat unless the host has removed them.
- A person whom the host removed never has a seat in that game again, whether by its code or as a rematch.
- Nobody is seated by someone else, or seated twice. A game has at most six seats, and one is its host's.
- The host plays. They enter the garments, and know no more about the history or the delays than anyone else.
- Only the host can add a robot, remove someone else, start the game or call it off.
- A game's name, host, pace and wardrobe never change, and nor does whether it has calls. Once it has started its seats don't either, and it can't be called off.
- Only its players can see a game that has started. Staff and admins look after accounts, and see no more of a game than anyone else.

### The game
- Each step of the history changes exactly one garment.
- Each delay is zero to three steps. At least one player has none, and at least one is late. So players may share a delay, but the delays are never all the same.
- The history and the delays stay fixed for the whole game.
- Every broadcast matches the history at exactly that player's delay.
- Until the game ends, a player sees only their own broadcasts so far, with no date on them. Nobody sees a delay, even their own.
- Each game is dealt afresh, at random. Neither a player's own broadcasts alone, a refusal, nor the kind of garment that's shown for a missed round hints at a delay.
- Turns close one at a time, and only when everyone has moved or someone may go on without the rest.
- Nobody is left behind before their own time is up, or before the time that their page gives them.
- Nobody can lie. Each round a player chooses a hat, a coat or shoes, and shows the one in their own broadcast. Nobody else sees it until the round closes, and then it can't be changed.
- Guesses come after eight rounds. Nobody else sees them until the game ends, and then nothing changes.
- The guesses that are scored are the last that a player sent, and their page never passes off others as sent. Rivals learn nothing of changes that haven't been sent.
- Nobody chooses a garment or guesses for another person.
- A robot knows only what a person in its seat would.
- Saved games load and play on, and finished games keep their scores and places.

### Calls
- A *call* is a sealed bet on one seat's delay. It's made only by its own player, in a round that's open, in a game that has calls.
- A player can call each seat once a game, including their own. A call never changes, and can't be taken back.
- Until the game ends, nothing that a player is sent shows whether anyone else, person or robot, has made a call, or whether their own is right.
- A call isn't a move. It doesn't make a player ready, end their being away, or change anyone's time.
- A right call wins 8 in round 1, 7 in round 2, and so on down to 1 in round 8. A wrong call loses 8, whenever it was made.
- Robots call under the same rules, from only what a person in their seat has seen by that round.

### The running score
- A running score is exactly the sum of the results that it counts. No game is counted twice, and nobody gets another's points.
- It counts only the games that its reader played in.
- It changes no game's own scores, winner or places, and nothing in "Past games".
- A game is a rematch of at most one other, and that's settled as it opens.

### The page
- A garment whose name has one color that the page knows is drawn in it, and no two garments of a kind look alike.
- At any width from 320 up, a player can tell whose each row of the logbook is.

## Other rules
- A game is won on points: 5 for your own delay, 2 for each rival's, and 2 for each rival who guesses yours wrong. Showing the garment that has just changed in your broadcast is a *scoop*, and your first three score 1 each.
- Totals include calls, and can be below zero. The winner, the places and "Past games" go by those totals.
- The guesses may differ from the calls. A call fools nobody, and counts even if its player makes no guesses.
- A game has calls unless its host turns them off when setting it up, and the lobby says which. Games and lobbies that were saved before there were calls have none, and nor do their rematches.
- A player may call before or after choosing their garment, and may call several seats in one round. The page asks first, and says what the call would win or lose.
- A call is for the round that the page showed when it asked. If that round has closed, the call is refused, and the page says so.
- A player whose choice of garment would close the round is warned to call first, unless they've already called every seat.
- A player sees their own calls on any device, during the rounds and beside their guesses. The results have a column for calls and list every one, by caller and then by round, unless the game has no calls.
- As each round opens, a robot compares each rival's garments with its own broadcasts, and rules out the leads at which they clash. It calls a seat once that leaves it only one delay, given that delays are zero to three, someone is on time and someone is late. It doesn't compare one rival's garments with another's, or use the rule that a step changes one garment. So its calls are never wrong, but it often calls later than a careful person could, or not at all.
- The logbook marks the garment that the player showed in each closed round. A rival's garment that's slid past the first or last round stays readable in an extra column, with the round that it was shown in, and counts as neither a match nor a clash.
- The logbook shows only the garments' pictures on a phone, and wherever its columns are too narrow for a word in the ready-made wardrobes. A longer word of the host's own may break.
- Nothing stops one person from having a second account, which counts as another person.
- A wardrobe has 2 to 8 each of hats, coats and shoes. Each name has up to 30 characters, and differs from the others of its kind.
- In a code that's typed, only the letters and digits count, in either case.
- A game needs two players, and robots count.
- The host is asked before removing a person, whose page then says that they were removed and offers no seat. It holds for that one game, and not for its rematches. A robot can be added again.
- Someone who left by themselves can come back, and the host can't bar them, even if they were just about to be removed. The host's question then closes, or they're told that nobody was removed.
- A robot shows the garment that has been in its broadcast longest, except when it risks a scoop. Some never do.
- Players who have the same name are shown with their seats' numbers. If that still leaves two alike, everyone is.
- A long name is wrapped, so that it hides nobody's results. In the top bar and the logbook it's shortened. A rival's row in the logbook always has their face, and a seat number there is never cut off.
- Names of players or of garments are the same if they differ only in case, in spacing or in marks that can't be seen.
- A round closes as soon as everyone has chosen, and until then a player can change their mind. The same goes for guesses.
- Only the button sends guesses. While the form differs from what a player last sent, it warns them that their earlier guesses count, and their own line in "Aliens" says "Changes not sent". They still count as ready.
- A turn has 2 minutes in a live game, and a day in a slow one. The guesses get three times as long. Only the server's clock counts. Nothing happens when time runs out, except that a player who has moved may go on once it's up for everyone who hasn't.
- A player who is left behind shows a random garment from their broadcast, or makes no guesses. That garment can still be a scoop. Someone who makes no guesses isn't fooled by anyone.
- A player who missed both of the last two rounds is *away*, until they choose a garment. They have a quarter of the time, from the round's start: 30 seconds in a live game, and 6 hours in a slow one. Their page says so. Everyone has the full time for the guesses.
- Guesses needn't include a delay of zero, so a player can hedge.
- Players with equal points share a place.
- A garment is drawn by the color and the style in its name, if it has any that the page knows. A material (leather, denim, tweed, wooden, tinfoil or chrome) gives the color only if the name has none. Two that would look alike are numbered.
- Such a word counts whatever punctuation is around it, and with an "s" or an "'s" after it. Part of a longer word doesn't, as in "tailored" or "cap'n".
- A finished game's button does the first of these that's possible, and takes the oldest rematch if several fit. It reads "Join the rematch" for the first two, and "Play again" for the last.
  1. It takes the player to a rematch of that game in which they have a seat, even one that's over.
  2. It seats them in one that hasn't started, isn't full and hasn't removed them.
  3. It opens a new one, which they host, with the finished game's name, wardrobe, pace and robots, and with calls if it had them.
- A rematch has a *running score* in its lobby and its results, but not during the rounds or the guesses. It counts the game that this one is a rematch of, and so on back to the first, and in the results this game too. Later games, and other rematches of the same game, don't count. Rematches that were saved before there were running scores have one too.
- It has a row for each alien who has a seat now, with how many of those games they played, how many they won, and their points. A shared first place is a win for each. The most points come first, and equal points go in seat order.
- In a running score a person is the same by their account, whichever seat they take, and a robot by its name.
- A reader who missed some of those games is told that they're left out. One who played in none is told that, and gets no table.
- In "Scores" and the running score, a total below zero is red.
- How a player has slid the logbook's rows, guesses that they haven't sent, and a game that they haven't finished setting up are kept on their device only.
