# Dressed from Old Broadcasts

A deduction game for two to six aliens, who each get Earth's fashion news with a secret delay. Every round they all show one garment from their broadcast, and slide their rivals' garments along a logbook to see who is ahead. In any round they can *call* a delay, which is a sealed bet that wins more the sooner it's made. After eight rounds they guess everyone's delay. The host enters the wardrobe, and robots can fill seats, so one person can play too. Rematches keep a running score. NOTES.md has the rules.

    stet run --watch    # serves it at http://127.0.0.1:8081, with no settings
    stet test           # checks the code and runs its tests
    stet prove          # proves its claims
    stet accept         # records the saved types, after they change

The first two need Node 22.15 or later, and the tests that measure the page need Chromium. To play, create an account with the code that `stet run` prints in place of a mail, choose **Host a game**, and send your friends its link.

## How sure is it?
**Proved for every mutation,** and checked again on each save (src/state.stet):
- A game starts in its first round, with its own seats, pace and choice of calls, with someone late, with no move made for any person, and with no call.
- The history and the delays never change, and nor does a round that has closed or a game that's over.
- Turns close one at a time, and only when everyone has moved, or a player who has moved goes on once time is up for each player who hasn't. Nobody can shorten or stretch a turn's time.
- Only a game's players can move in it or open its rematch, and nobody changes another person's choices or guesses.
- A call is made only by its own player, or by a robot as a round opens. It's for the round that's open, and it never changes or goes. A game without calls never gets one.
- A person whom the host removes never gets a seat in that game again. Nobody else is marked as removed, and a new game or rematch starts with no such marks.
- A game becomes a rematch only as it opens, and stays one until it's called off.
- People seat themselves. Only the host changes other seats, starts a game or calls it off. A game's setup never changes, which includes whether it has calls, and once it has started nor do its seats.

**Proved of the server's replies** (src/games.stet, src/turns.stet, src/rematch.stet and src/privacy.stet):
- A player who opens a game that has started gets their own seat's view, and anyone else is refused.
- A garment, a call, a guess or going on is accepted just when the rules in src/rulebook.stet allow it, which includes the time limits. A garment, a call or a guess is saved as it was sent, in the caller's own seat.
- A player who asks for a rematch is only ever sent to a game in which they have a seat, and is never refused by the one that was found for them. Finding it, and so what the button says, is only tested, against a plain list.
- Until a game ends, its page, the list of games, and whether and how a move or a call is refused depend on none of its secrets beyond the caller's own view. Nor does a rematch's test of whether it's over. For a stranger they depend on none at all, even afterward. The same goes for the page of any other game, so a running score tells nobody the results of a game that they didn't play in.

**Proved of the running score** that the server sends (src/running_score.stet, src/access.stet and src/games.stet):
- A rematch has one in its lobby and its results. There's none in the rounds or the guesses, or in a game that isn't a rematch.
- It counts the game that this one is a rematch of, and so on back to the first, and this game once it's over. It counts each once and no others, and leaves out just those that the reader didn't play in. The numbers that say how many it counted and left out are only tested.
- Each seat has one row, with the games, wins and points of the account or the robot that's in it now. The points are each game's own totals, added up. The most points come first, and equal points go in seat order.

The compiler checks that no other route opens a game's secrets. These proofs trust sign-in to say who is calling, and don't cover a panic, how long a reply takes, or when an open page is sent news. It's only tested that a rival's page is sent nothing as a call is made.

**Proved of the game itself** (src/deal.stet, src/promises.stet, src/moves.stet and share/scoring.stet):
- Each step of the history changes one garment, to another from the wardrobe. Someone is on time, someone is late, and nobody is more than three steps late.
- Every broadcast for a seat is the history at exactly that seat's delay, and every garment that's shown is the one of the picked kind in its player's broadcast.
- What a seat sees during play depends only on its own broadcasts so far, its own moves and calls, the garments that have been shown, the turn and its timing, and who has moved in each turn.
- A call changes nothing that a rival sees. Its own player sees it as they sent it, and nothing else that's new. It leaves the turn, its timing, and who is ready or away as they were.
- A turn closes as soon as its last player moves, or someone goes on. A player who hasn't moved is sent their own time, which is only cut to a quarter if they missed both of the last two rounds, and never for the guesses. Nobody can be left behind before the time that they're sent.
- The history, delays, guesses, calls and scoops are revealed only at the end, and are the true ones. Each kind of points is as NOTES.md says, and so is each call's. Adding the kinds up, and places after first, are only tested.
- A robot guesses and calls only from what a person in its seat would see by then. Its calls are never wrong, but that it makes any is only tested.
- The comparison behind the logbook finds no clash at a rival's true lead. That it finds the clashes at other leads is only tested.

**Proved of the dice** (src/codes.stet, src/dice.stet, src/draws.stet, src/opening.stet and src/lobby.stet):
- A new code has twelve letters, each drawn from the system's secure source.
- Starting a game takes fresh rolls from that source, and no roll is used twice.
- The first outfit, each later step and the delays each come from rolls of their own.
- Which garment is shown for someone who misses a round depends on one roll alone. A robot's choice depends only on rolls and its own broadcasts so far.

A proof can't speak of odds. So it's only tested, on many seeded deals, that those draws come out even, and so that neither a broadcast, a seat nor a missed round hints at a delay.

**Checked on every save:** that a game has at most six different players, including its host, that no game is a rematch of two others, that nobody hosts over 200 games a day, and that only staff can set someone else's name.

**Only tested:** that the lobby accepts what it should, and that a new rematch opens when it should; that a game has calls as its host chose, and its rematch too; that games saved before there were calls play on without them and keep their scores (test/before_calls.sh); that a rematch is saved under the game that it was opened from, and that those saved before there were running scores have one (test/before_running_score.sh); which games are in a player's list, and their figures there; that a player is sent the right names, who is ready and their own latest choice; that players and garments can be told apart; that each game is given a new code, which is hard to guess; that the rolls never run out; how well robots play; accounts; races, lost replies and restarts; and everything on the page, including the countdown, and that long names, the calls, the running score, the logbook, the top bar, the guess form and the host's form fit the screen. src/access.tests also runs the whole server in pairs of worlds that differ in the delays and the history, a sealed choice, a sealed guess or whether a call was made, and compares what a player is sent.

Nothing stops players from comparing screens, or one person from taking two seats with two accounts. Games are kept for good, in memory, so many accounts together could fill the server. A running score is added up afresh for each reply, which takes about 3 ms for 200 games. Whoever runs the server can read its disk. No mail tells a player that it's their move.

## The code
- share/ has what both sides use: garments, scoring, and how to work out delays.
- src/ is the server. Start at contest.stet, which is a game in play, and access.stet, which says who may see and do what. src/screens/ tests the page against the server.
- site/ is the page, which starts in site/src/app.stet. It uses Stet's look, data table, MultiSelect, dialogs, toasts and icons. It leaves out `avatar`, since each player is drawn as an alien in their seat's color, `relative_time`, which goes by the device's clock and not the server's, and `tabs`, since a player needs their broadcast and their logbook together. A call is confirmed in an `AlertDialog`, since `dialog.confirm` would drop its question as the last round closes.
- package.stet limits what the server and the page can access.

## Accounts
Anyone can join, with a code that's mailed to their address, unless share/joining.stet says otherwise. Invitations and forgotten passwords go by mail too. The game needs no admin. If you add one, admins give roles, and can demote or disable each other, and staff can invite members and disable them.

## Putting it online
Stet's pages are experimental.

For a hosting service, run `stet release --verify --target x86_64-linux-gnu` and then `stet deploy docker`, which adds a Dockerfile and out/backup. Ship everything in out/, and give it these settings. `stet doc DEPLOY BACKUPS` has the rest.
- HOST=0.0.0.0 serves other machines, and PORT is 8080 by default. HOSTS lists the names that people call it by, separated by commas, such as notes.example.com or a router's nas.lan or nas.fritz.box. The server refuses any other, apart from an address or a local name such as localhost.
- STET_BEHIND_PROXY=https says that a proxy in front of it handles TLS. With no proxy, as on a local network, set it to `none`. Passwords and cookies then travel unencrypted.
- DATA is the folder that it saves in, which has to be on a disk that lasts. After the first start, set DATA_THERE=1, so that it won't start empty if that disk is missing. Back it up with `out/backup --from FOLDER --to NEW_FOLDER`, and never with cp. Do that before each upgrade, since an earlier release may refuse what a later one has saved.
- ADMIN_EMAIL and ADMIN_PASSWORD add an admin. Use an address that's yours, since its mail can reset the password. If no admin can sign in, a new address adds another.
- SMTP is the mail relay's HOST:PORT, and SMTP_LOGIN is user:password@HOST if it needs a login. MAIL_FROM is the sender's address, and SITE_URL is where a mail's links lead.
