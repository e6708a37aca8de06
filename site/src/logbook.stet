// Everything that a player has seen, with a column for each round. They slide a rival's row along
// until it agrees with their own broadcasts.
import fields
import icons { Icon }
import extra/data_table
import ../../share/fashion { is_new, Kind }
import ../../share/names { seat_suffix }
import ../../share/sight { Sight }
import ../../share/sleuthing { Lead }
import ../../share/timeline { max_delay, round_count }
import ../../src/games { GamePage }
import ./pictures { GarmentTag }
import ./players { Face }
import ./words

// A row is either one kind of garment in the player's broadcasts, or what a rival has shown.
type Source = broadcasts(Kind) | rival(seat: Int)

data Row { id: Text, shows: Source }

Row is fields.Fields

// `leads` has one for each seat, and `on.slide` is given a seat and its new lead.
pub view Logbook(game: GamePage, seen: Sight, leads: List<Lead>, on.slide: (Int, Lead)) {
  live rounds = round_columns(seen, leads)
  live log = data_table.table(
    rows_for(seen),
    row => row.id,
    [data_table.column("source", "Round", has_data: false)] + @rounds,
  )

  <data_table.Table
    table={@log}
    label="Logbook"
    cards={false}
    class="logbook pin-first"
    style.--rounds="{@rounds.size}"
  >
    view cell(row, field) {
      match (row.shows, field.to_int()) {
        (:broadcasts(kind), none) => <strong>"Your {kind.name}"</strong>
        (:broadcasts(kind), some(round)) => <Received
          game={game}
          seen={seen}
          kind={kind}
          round={round}
        />
        (:rival(rival), none) => <Slider
          game={game}
          seen={seen}
          rival={rival}
          lead={leads[rival]}
          on.slide={on.slide((rival, value))}
        />
        (:rival(rival), some(round)) => <Shown
          game={game}
          seen={seen}
          rival={rival}
          lead={leads[rival]}
          column={round}
        />
      }
    }
  </data_table.Table>
}

fn rows_for(seen: Sight) -> List<Row> {
  var rows = Kind.all.map(kind => Row { id: kind.name, shows: :broadcasts(kind) })
  for rival in 0..seen.aliens.size {
    if rival != seen.seat { rows.push(Row { id: "seat-{rival}", shows: :rival(rival) }) }
  }

  rows
}

// A round's column has its number for a field. There are more at either end for as far as a
// garment has been slid past it.
fn round_columns(seen: Sight, leads: [Lead]) -> List<data_table.Column> {
  var first = 0, end = round_count
  for rival, alien in seen.aliens {
    if alien.shown.is_empty() { continue }
    first = min(first, leads[rival])
    end = max(end, leads[rival] + alien.shown.size)
  }

  List.filled_by(
    end - first,
    at => data_table.column("{first + at}", heading(first + at), has_data: false),
  )
}

fn heading(round: Int) -> Text {
  if round < 0 { return "<1" }
  if round < round_count { "{round + 1}" } else { ">{round_count}" }
}

view Received(game: GamePage, seen: Sight, kind: Kind, round: Int) {
  if seen.broadcasts.get(round) is some(outfit) {
    was_shown = seen.aliens[seen.seat].shown.get(round)?.kind == kind
    <div
      class="entry my-{kind.name}"
      class.is-new={is_new(seen.broadcasts, round, kind)}
      class.was-shown={was_shown}
    >
      <GarmentTag wardrobe={game.wardrobe} garment={outfit.garment(kind)}/>
      if is_new(seen.broadcasts, round, kind) { <span class="mark">"new"</span> }
      if was_shown {
        <span class="eye" role="img" aria-label="shown" title="You showed this">
          <Icon name={icons.eye}/>
        </span>
      }
    </div>
  }
}

// The garment that has been slid into this column, if there is one.
view Shown(game: GamePage, seen: Sight, rival: Int, lead: Lead, column: Int) {
  if seen.aliens[rival].shown.get(column - lead) is some(garment) {
    verdict = sleuthing.verdict(seen.broadcasts, column, garment)
    <div class="entry seat-{rival} {verdict.name}">
      <GarmentTag wardrobe={game.wardrobe} garment={garment}/>
      match verdict {
        :matches => <span class="mark" role="img" aria-label="matches">
          <Icon name={icons.check}/>
        </span>
        :clashes => <span class="mark" role="img" aria-label="clashes"><Icon name={icons.x}/></span>
        :unknown => if not (0 <= column < round_count) {
          <span class="mark" role="img" aria-label="shown in round {column - lead + 1}">
            "R{column - lead + 1}"
          </span>
        }
      }
    </div>
  }
}

view Slider(game: GamePage, seen: Sight, rival: Int, lead: Lead, on.slide: Lead) {
  live name = game.seats[rival].name
  live found = sleuthing.fit(seen.broadcasts, seen.aliens[rival].shown, lead)

  fn slide_by(steps: Int) {
    if Lead.of(lead + steps) is some(next) { on.slide(next) }
  }

  <div class="rival seat-{rival}">
    <div class="who">
      <Face game={game} seat={rival}/>
      <ShortName name={@name} seat={rival}/>
      <small class="fit muted">
        "{@found.matches.with_noun("match", "matches")}, "
        <span>{@found.clashes.with_noun("clash", "clashes")}</span>
      </small>
    </div>
    <div class="slider">
      <button
        class="icon small"
        aria-label="Slide {@name} left"
        disabled={lead == -max_delay}
        on.click={slide_by(-1)}
      >
        <Icon name={icons.chevron_left}/>
      </button>
      <output>{words.lead(lead)}</output>
      <button
        class="icon small"
        aria-label="Slide {@name} right"
        disabled={lead == max_delay}
        on.click={slide_by(1)}
      >
        <Icon name={icons.chevron_right}/>
      </button>
    </div>
  </div>
}

// A name that's shortened to fit, and keeps any seat number.
view ShortName(name: Str, seat: Int) {
  unnumbered = name.strip_suffix(seat_suffix(seat))

  <strong>
    <bdi class="name">{unnumbered else name}</bdi>
    if unnumbered is not none { <span class="seat-number">{seat_suffix(seat)}</span> }
  </strong>
}
