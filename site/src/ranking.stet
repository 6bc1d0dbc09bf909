// The key to the shading, and a list of the gaps that matter. Each row turns the cage to its gap.
import ./handling
import ./picture/shades { shade }
import ./rules/cage { Berry }
import ./rules/tried { TriedCage }
import ./wording { millimeters, ordinal }

const key_steps = 24

pub view Ranking(tried: TriedCage) {
  <ul class="ranking" aria-label="The widest gaps">
    for opening in tried.notable(handling.inspected) {
      <li><Row tried={tried} opening={opening}/></li>
    }
  </ul>
  <p class="hint">"Tap any gap to measure it. The cage now tilts too."</p>
  <Key widest={tried.cage.widest()} count={tried.cage.openings.size}/>
}

view Row(tried: TriedCage, opening: Int) {
  live width = tried.cage.openings[opening].width

  <button
    class="plain"
    aria-pressed={handling.inspected == opening}
    on.click={handling.inspect(opening)}
  >
    <Swatch width={@width} widest={tried.cage.widest()}/>
    <span>
      {ordinal(tried.cage.rank(opening))} if tried.choice == opening { <em>" yours"</em> }
    </span>
    " "
    <span>{millimeters(@width)}</span>
  </button>
}

view Key(widest: Berry, count: Int) {
  <figure class="key">
    <div>
      for step in 0..=key_steps {
        <Swatch width={widest * step / key_steps} widest={widest}/>
      }
    </div>
    <figcaption>
      <span>"0"</span>
      <span>"What each of the {count} gaps admits"</span>
      <span>{millimeters(widest)}</span>
    </figcaption>
  </figure>
}

view Swatch(width: Int, widest: Berry) {
  live color = shade(width, widest)

  <span class="swatch" style.background-color="rgb({@color.x} {@color.y} {@color.z})"></span>
}
