// What takes the place of the word bar once everyone is over.
import browser
import icons { Icon }
import widgets/toasts
import ./address
import ./call_back { CallBackButton }
import ./game
import ./prompts { ending_prompt }
import ./rules/score { Star }
import ./stage

// The summary gives away none of the words.
action share() {
  skip if running

  score = game.score
  stars = Star.all.map(star => if score.earns(star) { "★" } else { "☆" }).join("")
  summary = """
    The Melting Crossing: {game.name.title()}
    {stars} {score.words} words (par {score.par}), with {score.ice_left} of {score.ice_at_first} ice left
    {window.location.origin}{window.location.pathname}{address.link_to(game.name)}
    """
  if await Clipboard.write(summary) {
    toasts.show("Copied your result, with a link to this bridge.", kind: :success)
  } else {
    toasts.show("This browser wouldn’t copy the result.", kind: :error)
  }
}

pub view Ending(on.next) {
  <section class="dock ending" aria-label="The result">
    <div class="spelling" role="status">
      <h2>"Everyone is across!"</h2>
      <ul class="stars">
        for star in Star.all {
          is_earned = game.score.earns(star)
          <li
            class.earned={is_earned}
            aria-label="{star.title}: {if is_earned { "earned" } else { "missed" }}"
          >
            <Icon name={icons.star}/>{star.title}
          </li>
        }
      </ul>
      if ending_prompt(game.crossing, game.notice) is some(sentence) {
        <p class="prompt">{sentence}</p>
      }
    </div>
    <div class="controls">
      <button on.click={game.undo()}><Icon name={icons.undo_2}/>"Undo"</button>
      <CallBackButton/>
      <button on.click={stage.watch_again()}><Icon name={icons.play}/>"Watch"</button>
      <button on.click={share()}><Icon name={icons.share_2}/>"Share"</button>
      <button class="primary" on.click={on.next()}>"Next bridge"</button>
    </div>
  </section>
}
