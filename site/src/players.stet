// How the page draws whoever has a seat. Here and in every view, `seat` is the seat's number.
import ../../src/games { GamePage }
import ./pictures { Head }

pub view Face(game: GamePage, seat: Int) {
  <Head seat={seat} is_robot={game.seats[seat].player is :robot(_)}/>
}

// For a list of the seats during play, in which the reader has to find their own.
pub view Name(game: GamePage, seat: Int) {
  <strong>
    {game.seats[seat].name} if game.seats[seat].is_mine { " (you)" }
  </strong>
}

// A face and a name, for a table's cell.
pub view PlayerTag(game: GamePage, seat: Int) {
  <span class="name">
    <Face game={game} seat={seat}/>
    <strong>{game.seats[seat].name}</strong>
  </span>
}
