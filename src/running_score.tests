import random
import server/scenarios { TestClient, kill, start }
import ./account { joined, signed_in }
import ./games { GamePage }
import ./helpers { finished_by, page_of, play_out }
import ./lobby
import ./main { play }
import ./rematch

with scenarios

test "a stranger with a rematch's code is sent no result of the game before it" {
  play(() => {
    ann = joined("ann")
    first = finished_by([copy ann], robots: 1)
    second = ann.send(Server.rematch.ask(first))
    for stranger in [joined("mal"), signed_in("admin")] {
      for is_seated in [false, true] {
        if is_seated { stranger.send(Server.lobby.join(second)) }
        score = page_of(stranger, second).running_score else panic("it's a rematch")
        expect score.counted == 0 and score.missed == 1
        expect score.tallies.all(it => it.games == 0 and it.wins == 0 and it.points == 0)
      }
    }
  })
}

// ## Against a sheet of paper
// Each game's sheet starts as a copy of the sheet of the game that it's a rematch of, and has a
// line for each game, with everyone's points by name.

data Sheet { code: Text, lines: List<Map<Text, Int>> }

const names: List<Text> = ["ann", "bo", "cy", "di"]

fn line_for(page: GamePage) -> Map<Text, Int> {
  scores = scoring.score_all(page.outcome?.endings else panic("it's over"))
  var line = Map<Text, Int>()
  for seat, occupant in page.seats { line[occupant.name] = scores[seat].total() }
  line
}

fn added_up(lines: [Map<Text, Int>], reader: Str, page: GamePage) -> RunningScore {
  seen = lines.filter(line => line.has(reader))
  var tallies = List<Tally>()
  for seat, occupant in page.seats {
    own = seen.filter(line => line.has(occupant.name))
    wins = own.count(line => line.get(occupant.name) == line.values().max())
    points = own.sum(line => line.get(occupant.name) else panic("they played"))
    ahead = tallies.count(other => other.points >= points)
    tallies.insert(ahead, Tally { seat, games: own.size, wins, points })
  }

  RunningScore { tallies, counted: seen.size, missed: lines.size - seen.size }
}

// Someone from one of the finished games asks for a rematch, and others and robots come and go.
// Returns none if they've already played one.
fn gather(people: [TestClient], last: Sheet, edit rng: random.Rng) -> (Int, Text)? {
  host = rng.below(people.size)
  if not last.lines[last.lines.size - 1].has(names[host]) { return none }
  code = people[host].send(Server.rematch.ask(last.code))
  if page_of(people[host], code).outcome is not none { return none }

  for occupant in page_of(people[host], code).seats {
    if occupant.player is :robot(_) {
      _ = people[host].send(Server.lobby.remove(code, occupant.player))
    }
  }

  for person in people {
    if rng.below(2) == 0 { person.send(Server.lobby.join(code)) }
  }

  for _ in 0..=rng.below(2) { people[host].send(Server.lobby.add_robot(code)) }
  (host, code)
}

test "however rematches branch and players come and go, the score is what a sheet of paper says" {
  set_time_limit(2m)
  play(() => {
    people = names.map(name => joined(name))
    first = finished_by(people, robots: 1)
    var rng = random.new(each(0..6))
    var sheets: List<Sheet> = [Sheet { code: first, lines: [line_for(page_of(people[0], first))] }]
    while sheets.size < 7 {
      last = copy sheets[rng.below(sheets.size)]
      (host, code) = gather(people, last, edit rng) else continue
      for i, person in people {
        page = page_of(person, code)
        expect page.running_score == added_up(last.lines, names[i], page)
      }

      seated = people.filter(person => page_of(person, code).seats.any(it => it.is_mine))
      people[host].send(Server.lobby.start(code))
      expect page_of(people[host], code).running_score is none
      play_out(seated, code)
      sheets.push(Sheet { code, lines: last.lines + [line_for(page_of(people[host], code))] })
    }

    kill()
    start([])
    for Sheet { code, lines } in sheets {
      for i, person in people {
        if not lines[lines.size - 1].has(names[i]) { continue }
        page = page_of(person, code)
        expect page.running_score
          == if code == first { none } else { some(added_up(lines, names[i], page)) }
      }
    }
  })
}
