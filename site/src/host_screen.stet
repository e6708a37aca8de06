// Where a host names a game and enters its garments.
import calls
import drafts
import editing { Draft }
import router
import widgets/combobox { MultiSelect, Option }
import widgets/dialog
import ../../share/fashion { Kind, max_rail_size, min_rail_size, Rail, rail_problem, Wardrobe }
import ../../share/setup { Pace, Title }
import ../../src/lobby
import ./layout { Field, Shell }
import ./looks { look_of }
import ./pictures { GarmentIcon }
import ./presets { Preset }

// `rails` has the names of the hats, the coats and the shoes.
data Setup { title: Title, pace: Pace, has_calls: Bool, rails: List<List<Text>> }

const usual = Setup {
  title: "Earth Fashion Week",
  pace: :live,
  has_calls: true,
  rails: presets.classics.rails,
}

view HostScreen() at "/host" in Shell {
  var draft = Draft.of(usual)
  live rails = @draft.rails.value() else panic("any names fit")

  fn start_from(preset: Preset) {
    is_ready_made = presets.all.any(it => it.rails == @rails)
    if is_ready_made or await dialog.confirm("Replace your garments?", accept: "Replace them") {
      @draft.rails.set(preset.rails)
    }
  }

  <title>"Host a game"</title>
  <main class="flow">
    <h1>"Host a game"</h1>
    <form
      edits={edit @draft}
      key={1}
      on.submit={
        code = await open_lobby(form)
        form.reset()
        router.push("/games/{code}")
      }
    >
      <div class="columns">
        <Field label="Name of the game" value={edit @draft.title} required/>
        <label>
          "Pace"
          <select value={edit @draft.pace}>
            for pace in Pace.all {
              <option value={pace.name}>"{pace.label}: {pace.detail}"</option>
            }
          </select>
        </label>
      </div>
      <label>
        <input type="checkbox" checked={edit @draft.has_calls}/>
        "Play with calls"
        <small>
          "Players can make sealed bets on a delay, which win more the sooner they're made."
        </small>
      </label>
      <hgroup>
        <h2>"What does Earth have to wear?"</h2>
        <p>
          "Enter {min_rail_size} to {max_rail_size} of each. "
          "Name a color and a style, such as “lilac bowler”, and that's how it's drawn."
        </p>
      </hgroup>
      <div class="row">
        <span class="muted">"Start from"</span>
        for preset in presets.all {
          <button type="button" class="small" on.click={await start_from(preset)}>
            {preset.name}
          </button>
        }
      </div>
      for kind in Kind.all {
        // allow(old-index): the three rails never change places.
        <RailField
          kind={kind}
          names={@rails[Int(kind)]}
          on.change={@draft.rails[Int(kind)].set(value)}
        />
      }
      <drafts.Autosave name="setup"/>
      <footer><button class="primary">"Open the lobby"</button></footer>
    </form>
  </main>
}

fn open_lobby(setup: Setup) -> Text {
  wardrobe = wardrobe_of(setup.rails) else fail calls.invalid("Mend the wardrobe first.")
  await Server.lobby.host(setup.title, setup.pace, wardrobe, has_calls: setup.has_calls)
}

view RailField(kind: Kind, names: List<Text>, on.change: List<Text>) {
  <div class="rail">
    <label for="rail-{kind.name}">{kind.plural}</label>
    <MultiSelect
      id="rail-{kind.name}"
      placeholder="Add one…"
      allows_custom={true}
      options={[]}
      no_options=""
      chosen={names.map(name => Option { value: name, label: name })}
      on.change={on.change(value.map(option => option.value))}
    >
      view chip(option) {
        if names.find(option.value) is some(index) {
          <GarmentIcon kind={kind} look={look_of(kind, names, index)}/>
        }
        {option.label}
      }
    </MultiSelect>
    if rail_problem(names) is some(problem) {
      <small class="danger" role="alert">{problem}</small>
    }
  </div>
}

fn wardrobe_of(rails: [List<Text>]) -> Wardrobe? {
  Wardrobe {
    hats: try Rail.of(rails[0]),
    coats: try Rail.of(rails[1]),
    shoes: try Rail.of(rails[2]),
  }
}
