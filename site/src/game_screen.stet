// One game, at whatever stage it has reached.
import storage
import ../../share/sight { Sight }
import ../../share/sleuthing { Lead }
import ../../share/timeline { round_count }
import ../../src/games { GamePage }
import ./call_list { CallList }
import ./crew { Crew }
import ./guess_form { guess_draft, GuessForm }
import ./how_to_play { HelpButton }
import ./layout { Shell }
import ./lobby_view { Lobby }
import ./logbook { Logbook }
import ./results { Results }
import ./round_view { Round }
import ./words

view GameScreen(code: Text) at "/games/{code}" in Shell {
  live game = await Server.games.one(code)

  <title>{@game.title}</title>
  <main class="flow">
    <header>
      <div class="row">
        <h1>{@game.title}</h1>
        <span class="badge primary stage" role="status">{words.stage(@game.sight?.turn)}</span>
      </div>
      <HelpButton/>
    </header>
    match (@game.sight, @game.outcome) {
      (none, _) => <Lobby game={@game}/>
      (some(seen), none) => <Playing game={@game} seen={seen}/>
      (some(seen), some(outcome)) => <Results game={@game} seen={seen} outcome={outcome}/>
    }
  </main>
}

view Playing(game: GamePage, seen: Sight) {
  live stored_leads = storage.slot("leads-{game.code}", List<Lead>())
  live leads = List.filled_by(game.seats.size, seat => @stored_leads.value.get(seat) else Lead(0))
  live draft = guess_draft(game.code, seen)

  fn slide(rival: Int, lead: Lead) {
    var slid = copy @leads
    slid[rival] = lead
    @stored_leads.set(slid)
  }

  <div class="desk">
    if seen.turn < round_count {
      <Round game={game} seen={seen}/>
    } else {
      <GuessForm game={game} seen={seen} draft={@draft} leads={@leads}/>
    }
    <Crew game={game} seen={seen} has_unsent_changes={@draft.has_unsent_changes}/>
  </div>
  if game.has_calls { <CallList game={game} seen={seen}/> }
  <hgroup>
    <h2>"Logbook"</h2>
    <p>
      "Slide each rival's row until it agrees with your broadcasts. "
      "If they showed a garment before it reached you, slide them right: they're ahead. "
      "An eye marks each garment that you showed."
    </p>
  </hgroup>
  <Logbook game={game} seen={seen} leads={@leads} on.slide={slide(value.0, value.1)}/>
}
