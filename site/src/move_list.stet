// The days that a revision moves, each with its old date and its new one.
import ./revision { Move }
import ./words

pub view MoveList(moves: [Move]) {
  <ul class="moves">
    for move in moves key move.to {
      <li>
        <b>{move.day.name}</b>
        <span class="muted">" {words.date(move.from)} → "</span>
        <span>{words.date(move.to)}</span>
      </li>
    }
  </ul>
}
