// The running totals, under the party.
import ./game

pub view Tally() {
  <dl class="tally">
    <div>
      <dt>"Words"</dt>
      <dd>"{game.score.words} "<small>"par {game.score.par}"</small></dd>
    </div>
    <div>
      <dt>"Ice left"</dt>
      <dd>"{game.score.ice_left} "<small>"of {game.score.ice_at_first}"</small></dd>
    </div>
    <div>
      <dt>"Slabs sunk"</dt>
      <dd>"{game.score.slabs_sunk}"</dd>
    </div>
    <div class="hints">
      <dt>"Hints"</dt>
      <dd>"{game.score.hints}"</dd>
    </div>
  </dl>
}
