// What the panel shows while no tile is selected: the rules in brief, and one stretch as an
// example.
import ../drawing/outlines { spelled, thread }
import ../drawing/tags { bead_radius, tag_radius }
import ../tiling/tile { Point, Tile }

const example = [
  (Tile { corner: Point { x: 0, y: 0 }, family: :rose, shape: :fat }, 4),
  (Tile { corner: Point { x: 951, y: -309 }, family: :rose, shape: :thin }, 1),
  (Tile { corner: Point { x: 1539, y: 500 }, family: :rose, shape: :fat }, 9),
  (Tile { corner: Point { x: 3441, y: 500 }, family: :violet, shape: :fat }, 2),
]

pub view Welcome() {
  <div class="welcome">
    <h2>"Touch a tile to light its two ribbons"</h2>
    <p>
      "Fill each bead with a digit from 1 to 9. Each colored stretch adds up to the total at its "
      "end, and no digit repeats within it."
    </p>
    <figure>
      <svg class="family-rose" viewBox="-400 -1400 3950 2000" aria-hidden="true">
        for at, (tile, _) in example key at {
          <polygon class={tile.shape.name} points={spelled(tile.corners())}/>
        }
        <path d={thread(example.map(it => it.0), :rose)}/>
        for at, (tile, digit) in example key at {
          <circle cx={tile.center().x} cy={tile.center().y} r={bead_radius}/>
          <text x={tile.center().x} y={tile.center().y}>"{digit}"</text>
        }
        <g class="tag" transform="translate(-140 -500)">
          <circle r={tag_radius}/><text>"16"</text>
        </g>
      </svg>
      <figcaption>"16 = 4 + 1 + 9 + 2"</figcaption>
    </figure>
  </div>
}
