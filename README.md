# Dressed from Old Broadcasts

This is a deduction game that two to six players play in their browsers. Each is an alien who gets Earth's fashion news with a secret delay. Every round they all show one garment from their broadcast, and slide their rivals' garments along a logbook to see who is ahead. In any round they can *call* a delay, which is a sealed bet that wins more the sooner it's made. After eight rounds they guess everyone's delay.

The host enters the wardrobe, and robots can fill seats, so one person can play too. Rematches keep a running score. NOTES.md has the rules.

## Running it
You need Stet, and Node 22.15 or later. The tests that measure the page also need Chromium.

    stet run --watch        # serves it at http://127.0.0.1:8081, with no settings
    stet test --scripts     # checks the code and runs its tests
    stet prove              # proves its claims
    stet accept             # records the saved types, after they change

### A first game
1. Run `stet run --watch` in this folder. When it prints `Open http://127.0.0.1:8081`, open that address.
2. Press **Create an account**. Enter `ann@example.com`, `Ann` and the password `a-long-password`, and press **Join**.
3. No mail is sent, and the terminal prints it instead. Copy its code, which looks like `8tvk-uyt9-mc5p`, into **Code**, and press **Join** again.
4. Press **Host a game**, leave the form as it is, and press **Open the lobby**.
5. Press **Add a robot** twice, which seats Zorp and Blix, and then **Start the broadcasts**. To play with friends, you would send them the lobby's link first.
6. In each of the eight rounds, press your hat, your coat or your shoes. The robots have already chosen, so the next round opens at once.
7. In the logbook, slide each robot's row with its arrows until nothing clashes. That's a clue to how far ahead of you it is.
8. Choose a delay for each of the three aliens, and press **Send my guesses**.

The results then say who won, and show everyone's points and true delay. Each game is dealt at random, so those differ every time.

## How sure is it?
The proofs trust sign-in to say who sent a request. They don't cover a request that crashes, or what could be learned from how long a reply takes or from when an open page is updated.

### Proved
- **The news is true.** Each step of the history changes one garment. Someone is on time, someone is late, and nobody is more than three steps late. The history and the delays never change, every broadcast matches them, and a player can only show a garment from their own.
- **Secrets are kept.** Until a game ends, the server's replies tell a player nothing of its history, its delays or their rivals' sealed choices, guesses and calls, beyond their own broadcasts so far, the garments from closed rounds and who has moved. They tell someone who isn't in the game none of it, even afterward.
- **Moves are fair.** A garment, a guess, a call or going on is accepted just when src/rulebook.stet allows it. The first three are saved as they were sent, in the sender's own seat. A call, a closed round and a finished game never change, and nobody is left behind before their time is up.
- **Seats are fair.** People seat themselves, and only the host adds a robot, removes someone else, starts the game or calls it off. A person who was removed never gets a seat in that game again. A game's setup never changes, and nor do its seats once it has started. A player who asks for a rematch is only sent to a game in which they have a seat.
- **Each kind of points is right.** The points for guessing, fooling rivals, scoops and calls are each as NOTES.md says, and first place goes to everyone with the highest total. A running score adds up the totals and wins of the earlier games that a rematch is linked to, and of the rematch once it's over. It counts each once, and leaves out those that its reader didn't play in.
- **Robots don't cheat.** They play from only what a person in their seat would see, and their calls are never wrong.
- **Each deal is fresh.** It comes from the system's secure random numbers, and none of them is used twice.

### Checked on every save
A game has at most six different players, including its host. No game is a rematch of two others, nobody hosts over 200 games a day, and only staff can set someone else's name.

### Only tested
Take everything else as only tested, including the whole page and these parts of the server:
- It adds a player's points into their total, which decides the winner, and gives the places after first.
- It links a new rematch to its game, finds the right one for a player, and counts the games that a running score leaves out.
- Its draws come out even, so that no broadcast, seat or missed round hints at a delay, and a game's code is hard to guess.
- It sends a rival's open page nothing as a call is made.
- Its lobbies accept what they should, and a player's list has the right games, names and figures.
- Its robots play sensibly, and its accounts work.
- It copes with players acting at once, lost replies, restarts and games that earlier releases saved.

The page's layout is measured only in Chromium, at chosen widths from 320 up.

## Limits
- Nothing stops players from comparing screens, or one person from taking two seats with two accounts.
- A name with hidden marks can look like another player's, with no seat numbers. Only their faces then differ.
- Rivals' faces differ only in color, so a color-blind player may have to tell two with similar names apart by their order.
- A right-to-left name scrambles the words of its delay in "What Earth really wore".
- A garment whose name has two colors is drawn in just one of them.
- In the host's form, a comma splits a garment's name into two garments.
- The logbook may break a word of the host's own that's longer than those in the ready-made wardrobes.
- "Game code" takes a game's code, and not its link.
- Signing out erases a player's logbook slides and unsent guesses from that device.
- No mail tells a player that a game has started, or that it's their move.
- A turn's time keeps running while the server is down.
- A robot often calls later than it could, or not at all, and can guess against its own call.
- A running score counts only the games that its reader played in, so two players can see different leaders.
- If a rematch's host never starts it, nobody else can, and a new game's running score counts from nothing.
- A running score is added up afresh for each reply, which takes about 3 ms for 200 games.
- Games are kept for good, in memory, so many accounts together could fill the server. Whoever runs it can read its disk.

## The code
- share/ has what both sides use, such as garments, scoring and how to compare a rival's garments with a broadcast.
- src/ is the server. Start at contest.stet, which is a game in play, and access.stet, which says who may see and do what. state_rules.stet has what every save has to keep, robots.stet has how a robot plays, and lineage.stet finds which games are rematches of which. Most claims are beside their code, and promises.stet and privacy.stet have the rest.
- Tests are beside their code too. src/screens/ tests the page against the server, and the scripts in test/ run the built server.
- site/ is the page, which starts in site/src/app.stet. It uses Stet's look, data table, MultiSelect, dialogs, toasts and icons. It leaves out `avatar`, since each player is drawn as an alien in their seat's color, `relative_time`, which goes by the device's clock and not the server's, and `tabs`, since a player needs their broadcast and their logbook together. A call is confirmed in an `AlertDialog`, since `dialog.confirm` would drop its question as the last round closes.
- package.stet limits what the server and the page can access.

## Accounts
Anyone can join, with a code that's mailed to their address, unless share/joining.stet says otherwise. Invitations and forgotten passwords go by mail too. The game needs no admin. If you add one, admins give roles, and can demote or disable each other, and staff can invite members and disable them.

## Putting it online
Stet's pages are experimental.

For a hosting service, run `stet release --verify --target x86_64-linux-gnu` and then `stet deploy docker`, which adds a Dockerfile and out/backup. Ship everything in out/, and give it these settings. `stet doc DEPLOY BACKUPS` has the rest.
- HOST=0.0.0.0 serves other machines, and PORT is 8080 by default. HOSTS lists the names that people call it by, separated by commas, such as notes.example.com or a router's nas.lan or nas.fritz.box. The server refuses any other, apart from an address or a local name such as localhost.
- STET_BEHIND_PROXY=https says that a proxy in front of it handles TLS. With no proxy, as on a local network, set it to `none`. Passwords and cookies then travel unencrypted.
- DATA is the folder that it saves in, which has to be on a disk that lasts. After the first start, set DATA_THERE=1, so that it won't start empty if that disk is missing. Back it up with `out/backup --from FOLDER --to NEW_FOLDER`, and never with cp. Do that before each upgrade, since an earlier release may refuse what a later one has saved.
- ADMIN_EMAIL and ADMIN_PASSWORD add an admin. Use an address that's yours, since its mail can reset the password. If no admin can sign in, a new address adds another.
- SMTP is the mail relay's HOST:PORT, and SMTP_LOGIN is user:password@HOST if it needs a login. MAIL_FROM is the sender's address, and SITE_URL is where a mail's links lead.
