# Dressed from Old Broadcasts

A deduction game for two to six aliens, who each get Earth's fashion news with a secret delay. Every round they all show one garment from their broadcast, and slide their rivals' garments along a logbook to see who is ahead. In any round they can *call* a delay, which is a sealed bet that wins more the sooner it's made. After eight rounds they guess everyone's delay. The host enters the wardrobe, and robots can fill seats, so one person can play too. Rematches keep a running score. NOTES.md has the rules.

    stet run --watch    # serves it at http://127.0.0.1:8081, with no settings
    stet test           # checks the code and runs its tests
    stet prove          # proves its claims
    stet accept         # records the saved types, after they change

The first two need Node 22.15 or later, and the tests that measure the page need Chromium. To play, create an account with the code that `stet run` prints in place of a mail, choose **Host a game**, and send your friends its link.

## How sure is it?
The proofs are about the server, and everything on the page is only tested. They trust sign-in to say who is calling, and don't cover a request that crashes. A *turn* is a round, or the guesses at the end. The known bugs are under "Limits".

**Proved of every change to a game,** and checked again as it's saved (src/state_rules.stet):
- A game starts in its first round, with its lobby's seats, pace and choice of calls. Someone is late, no person has moved, and nobody has called.
- The history and the delays never change, and nor does a round that has closed or a game that's over.
- Turns close one at a time. One closes only when everyone has moved, or when time is up for all who haven't and a player who has moved goes on. Nobody can shorten or stretch a turn's time.
- Only a game's players can move in it or open its rematch, and nobody changes another person's choices or guesses.
- A call is made only by its own player, or by a robot as a round opens. It's for the round that's open, and is never changed or taken back. A game without calls never gets one.
- A person whom the host removes never gets a seat in that game again. Nobody else is barred, and a new game or rematch starts with nobody barred.
- A game becomes a rematch only as it opens, and stays one unless it's called off.
- People seat themselves. Only the host adds a robot, removes someone else, starts the game or calls it off.
- A game's name, host, pace, wardrobe and choice of calls never change. Once it has started, nor do its seats.

**Proved of the server's replies** (src/games.stet, src/turns.stet, src/rematch.stet and src/privacy.stet):
- A player who opens a game that has started sees it from their own seat. Anyone else is refused.
- A garment, a call, a guess or going on is accepted just when the rules in src/rulebook.stet allow it, including their time limits. A garment, a call or a guess is saved as it was sent, in the sender's own seat.
- A player who asks for a rematch is only ever sent to a game in which they have a seat. If the server finds a rematch for them, they get in. That it finds the right one, and so what the button says, is only tested.
- Until a game ends, a player learns no more of its secrets than they can see from their own seat. That holds when they open any game or their list of games, and when a move, a call or a rematch is refused.
- Someone who isn't in a game learns none of its secrets in those ways, even after it ends. So a running score tells nobody the results of a game that they didn't play in.

The compiler checks that no other request can read a saved game's secrets. The proofs don't cover what could be learned from how long a reply takes, or from when an open page is updated. It's only tested that a rival's page is sent nothing as a call is made.

**Proved of play** (src/deal.stet, src/promises.stet and src/moves.stet):
- Each step of the history changes one garment, to another from the wardrobe. Someone is on time, someone is late, and nobody is more than three steps late.
- Every broadcast is the history at exactly its player's delay. A player who picks the hat, the coat or the shoes shows the one in their own broadcast.
- During play, a player sees only their own broadcasts so far, their own moves and calls, the garments from closed rounds, the turn and its timing, and who has moved in each turn.
- A call changes nothing that a rival sees. Its own player sees it as they sent it, and not whether it's right. It doesn't change the turn, anyone's time, or who is ready or away.
- A turn closes as soon as its last player moves, or someone goes on.
- Nobody can be left behind before the time that they're sent. That time is only cut, to a quarter, if they missed both of the last two rounds, and never for the guesses.
- A robot guesses and calls only from what a person in its seat would see by then, and its calls are never wrong. When it calls is only tested.
- The logbook's comparison finds no clash when a rival's row is slid to its true place. That it finds the clashes in other places is only tested.

**Proved of the scores** (share/scoring.stet, src/promises.stet, src/running_score.stet, src/lineage.stet and src/games.stet):
- The results come only at the end, and have the true history, delays, guesses, calls and scoops.
- The points for guessing, for fooling rivals, for scoops and for calls are each as NOTES.md says. First place goes to everyone who has the highest total.
- A rematch has a running score in its lobby and its results. There's none in the rounds or the guesses, or in a game that isn't a rematch.
- It counts the game that this one is a rematch of, and so on back to the first, and this game once it's over. It counts each once and no others, and leaves out any that the reader didn't play in.
- Each seat has one row, with the games, wins and points of the account or the robot that's in it now. The most points come first, and equal points go in seat order.

Those rest on two things that are only tested. One is adding a player's points into their total for a game, which decides the winner, and the running score's wins and points. The other is that a new rematch is linked to the game that it was opened from. Places after first, and the number of games that a running score says it leaves out, are only tested too.

**Proved of the random draws** (src/codes.stet, src/dice.stet, src/draws.stet, src/opening.stet and src/lobby.stet):
- A new code has at least twelve characters, each drawn from the system's secure source of random numbers.
- Each game is dealt from fresh numbers from that source. The first outfit, each later step and the delays each have their own, and none is used twice.
- Whether someone who misses a round shows their hat, coat or shoes depends on one random number alone. A robot's choice depends only on random numbers and its own broadcasts so far.

A proof can't speak of odds. So it's only tested, on many deals, that the draws come out even, and so that neither a broadcast, a seat nor a missed round hints at a delay.

**Checked on every save:** that a game has at most six different players, including its host, that no game is a rematch of two others, that nobody hosts over 200 games a day, and that only staff can set someone else's name.

**Also only tested:**
- The lobby accepts what it should, and a new rematch opens when it should. A game and its rematch have calls as the host chose.
- Each game is given a new code, which is hard to guess, and a deal never runs out of random numbers.
- A player's list has the right games and figures. They're sent the right names, who is ready and their own latest choice. Players and garments can be told apart.
- Games that were saved before there were calls play on without them, and keep their scores (test/before_calls.sh). Rematches that were saved before there were running scores have one (test/before_running_score.sh).
- How well robots play, accounts, players acting at once, lost replies and restarts.
- The page's countdown, and that its tables, forms, logbook and top bar fit the screen, even with long names.
- The page says whether the guesses in its form are the ones that were last sent, over random runs of changes, sends and reloads.
- A garment is drawn in the color and the style that its name gives, over random names made from the words that the page knows.
- The logbook keeps each rival's face and seat number in view, and breaks no word of a ready-made wardrobe. That's measured in Chromium, at chosen widths from 320 up, and in the fonts of the machine that runs the tests.

src/access.tests also runs the whole server twice, with one secret changed, and compares what a player is sent. It does that for the delays and the history, a sealed choice, a sealed guess, and whether a call was made.

## Limits
- Nothing stops players from comparing screens, or one person from taking two seats with two accounts.
- A name with hidden marks can look like another player's, with no seat numbers. Only their faces then differ.
- Rivals' faces differ only in color, so a color-blind player may have to tell two with similar names apart by their order.
- A right-to-left name scrambles the words of its delay in "What Earth really wore".
- A garment whose name has two colors is drawn in just one of them.
- In the host's form, a comma splits a garment's name into two garments.
- The logbook may break a word of the host's own that's longer than those in the ready-made wardrobes.
- "Game code" takes a game's code, and not its link.
- Signing out erases a player's logbook slides and unsent guesses from that device.
- No mail tells a player that a game has started, or that it's their move.
- A turn's time keeps running while the server is down.
- A robot often calls later than it could, or not at all, and can guess against its own call.
- A running score counts only the games that its reader played in, so two players can see different leaders.
- If a rematch's host never starts it, nobody else can, and a new game's running score counts from nothing.
- A running score is added up afresh for each reply, which takes about 3 ms for 200 games.
- Games are kept for good, in memory, so many accounts together could fill the server. Whoever runs it can read its disk.

## The code
- share/ has what both sides use: garments, scoring, and how to work out delays.
- src/ is the server. Start at contest.stet, which is a game in play, and access.stet, which says who may see and do what. src/screens/ tests the page against the server.
- site/ is the page, which starts in site/src/app.stet. It uses Stet's look, data table, MultiSelect, dialogs, toasts and icons. It leaves out `avatar`, since each player is drawn as an alien in their seat's color, `relative_time`, which goes by the device's clock and not the server's, and `tabs`, since a player needs their broadcast and their logbook together. A call is confirmed in an `AlertDialog`, since `dialog.confirm` would drop its question as the last round closes.
- package.stet limits what the server and the page can access.

## Accounts
Anyone can join, with a code that's mailed to their address, unless share/joining.stet says otherwise. Invitations and forgotten passwords go by mail too. The game needs no admin. If you add one, admins give roles, and can demote or disable each other, and staff can invite members and disable them.

## Putting it online
Stet's pages are experimental.

For a hosting service, run `stet release --verify --target x86_64-linux-gnu` and then `stet deploy docker`, which adds a Dockerfile and out/backup. Ship everything in out/, and give it these settings. `stet doc DEPLOY BACKUPS` has the rest.
- HOST=0.0.0.0 serves other machines, and PORT is 8080 by default. HOSTS lists the names that people call it by, separated by commas, such as notes.example.com or a router's nas.lan or nas.fritz.box. The server refuses any other, apart from an address or a local name such as localhost.
- STET_BEHIND_PROXY=https says that a proxy in front of it handles TLS. With no proxy, as on a local network, set it to `none`. Passwords and cookies then travel unencrypted.
- DATA is the folder that it saves in, which has to be on a disk that lasts. After the first start, set DATA_THERE=1, so that it won't start empty if that disk is missing. Back it up with `out/backup --from FOLDER --to NEW_FOLDER`, and never with cp. Do that before each upgrade, since an earlier release may refuse what a later one has saved.
- ADMIN_EMAIL and ADMIN_PASSWORD add an admin. Use an address that's yours, since its mail can reset the password. If no admin can sign in, a new address adds another.
- SMTP is the mail relay's HOST:PORT, and SMTP_LOGIN is user:password@HOST if it needs a login. MAIL_FROM is the sender's address, and SITE_URL is where a mail's links lead.
