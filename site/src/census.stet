// How the colony is divided, and how long its trail is.
import ./play
import ./rules/point { in_paces }
import ./rules/trail { shortest_trail }

pub view Census() {
  live branch = play.game.branch
  live walking = play.game.walkers.size
  live bridging = play.game.bridge_ants()
  live detour = in_paces(shortest_trail(@branch, []).length)
  live trail = in_paces(play.game.trail.length)

  <section class="census">
    <Split kept={@walking} kept_label="walking" given={@bridging} given_label="in bridges"/>
    <Split kept={@trail} kept_label="paces of trail" given={@detour - @trail} given_label="saved"/>
  </section>
}

view Split(kept: Int, kept_label: Str, given: Int, given_label: Str) {
  <div class="share">
    <p><b>{kept.with_commas()}</b>" {kept_label}"</p>
    <p class="given"><b>{given.with_commas()}</b>" {given_label}"</p>
    <div class="bar"><div style.width="{100.0 * F64(kept) / F64(kept + given)}%"></div></div>
  </div>
}
