// Where a host names a game and enters its garments.
import calls
import router
import widgets/combobox { MultiSelect, Option }
import ../../share/fashion { Kind, max_rail_size, min_rail_size, Rail, rail_problem, Wardrobe }
import ../../share/setup { Pace, Title }
import ../../src/lobby
import ./layout { Field, Shell }
import ./looks { look_of }
import ./pictures { GarmentIcon }
import ./presets

view HostScreen() at "/host" in Shell {
  var rails = presets.classics.rails

  action open_lobby(title: Title, pace: Pace) {
    skip if running

    wardrobe = wardrobe_of(@rails) else fail calls.invalid("Mend the wardrobe first.")
    code = await Server.lobby.host(title, pace, wardrobe)
    router.push("/games/{code}")
  }

  <title>"Host a game"</title>
  <main class="flow">
    <h1>"Host a game"</h1>
    <form on.submit={open_lobby(form)}>
      <div class="columns">
        <Field label="Name of the game" name="title" value="Earth Fashion Week" required/>
        <label>
          "Pace"
          <select name="pace" value="live">
            for pace in Pace.all {
              <option value={pace.name}>"{pace.label}: {pace.detail}"</option>
            }
          </select>
        </label>
      </div>
      <hgroup>
        <h2>"What does Earth have to wear?"</h2>
        <p>
          "Enter {min_rail_size} to {max_rail_size} of each. "
          "Name a color and a style, such as “lilac bowler”, and that's how it's drawn."
        </p>
      </hgroup>
      <div class="row">
        <span class="muted">"Start from"</span>
        for preset in presets.all {
          <button type="button" class="small" on.click={@rails = preset.rails}>
            {preset.name}
          </button>
        }
      </div>
      for kind in Kind.all {
        // allow(old-index): the three rails never change places.
        <RailField kind={kind} names={edit @rails[Int(kind)]}/>
      }
      <footer><button class="primary">"Open the lobby"</button></footer>
    </form>
  </main>
}

view RailField(kind: Kind, edit names: List<Text>) {
  <div class="rail">
    <label for="rail-{kind.name}">{kind.plural}</label>
    <MultiSelect
      id="rail-{kind.name}"
      placeholder="Add one…"
      allows_custom={true}
      options={[]}
      no_options=""
      chosen={@names.map(name => Option { value: name, label: name })}
      on.change={@names = value.map(option => option.value)}
    >
      view chip(option) {
        if @names.find(option.value) is some(index) {
          <GarmentIcon kind={kind} look={look_of(kind, @names, index)}/>
        }
        {option.label}
      }
    </MultiSelect>
    if rail_problem(@names) is some(problem) {
      <small class="danger" role="alert">{problem}</small>
    }
  </div>
}

fn wardrobe_of(rails: [List<Text>]) -> Wardrobe? {
  Wardrobe {
    hats: try Rail.of(rails[0]),
    coats: try Rail.of(rails[1]),
    shoes: try Rail.of(rails[2]),
  }
}
