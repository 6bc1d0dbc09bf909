// The words and controls beside the cage, for each stage of a round.
import ./game
import ./picture/turntable

pub view Panel() {
  <section class="panel" tabindex="-1">
    match game.stage {
      none => <p role="status">"The cook is melting the sugar…"</p>
      some(:ready) => <Ready/>
      some(:turning) => <Turning/>
      else => <Choosing/>
    }
  </section>
}

view Ready() {
  <p class="lead">"One gap in this cage would let a bigger berry through than any other."</p>
  <p>"You'll see it turn once from the side. Then you choose from above."</p>
  <button class="primary" autofocus on.click={game.start_turn()}>"Turn the cage"</button>
}

view Turning() {
  <p class="lead" role="status">"Watch closely."</p>
  <progress aria-label="The turn" value={game.picture.seconds / turntable.turn_seconds}></progress>
  <button on.click={game.end_turn()}>"I've seen enough"</button>
}

view Choosing() {
  <p class="lead" role="status">"Pick the widest gap."</p>
}
