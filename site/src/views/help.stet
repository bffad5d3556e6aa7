// The rules, the keys, and a picture of where the tiling comes from.
import widgets/dialog
import widgets/shortcuts
import widgets/tabs
import ../drawing/growth { Percent, crossings, grown_ribbon, grown_tile, ribbons }
import ../drawing/outlines { spelled }
import ./keys { commands }

table Topic | title: Str {
  rules     | "Rules"
  pencil    | "Pencil work"
  keyboard  | "Keys"
  tiling    | "The tiling"
}

pub view Help(on.close) {
  var topic = Topic.rules

  <dialog.Dialog class="help" aria-label="How to play" on.close={on.close()}>
    <h2>"How to play"</h2>
    <tabs.Tabs
      id="topics"
      aria-label="Topics"
      items={Topic.all}
      selected={@topic}
      on.select={@topic = value}
    >
      view label(item) { {item.title} }
    </tabs.Tabs>
    <tabs.Panel id="topics">
      <div class="topic">
        match @topic {
          :rules => <Rules/>
          :pencil => <PencilWork/>
          :keyboard => <Keys/>
          :tiling => <Growth/>
        }
      </div>
    </tabs.Panel>
    <footer><button class="primary" on.click={on.close()}>"Back to the puzzle"</button></footer>
  </dialog.Dialog>
}

view Rules() {
  <p>
    "Step into a tile across one edge and out across the parallel one, and keep going. That traces a "
    <b>"ribbon"</b>". Ribbons run in five directions, each with its own color, and every tile lies "
    "on exactly two. Dark tiles are blocked, and cut the ribbons into " <b>"stretches"</b>"."
  </p>
  <ol>
    <li>"Put a digit from 1 to 9 on every bead. The shaded ones are given."</li>
    <li>"Each stretch adds up to the total at its end."</li>
    <li>"No digit repeats within a stretch. It may come again beyond a blocked tile."</li>
  </ol>
  <p>
    "Start where a total leaves little choice. A 4 in two tiles can only be 1 and 3, and a 3 only "
    "1 and 2, so a tile that's in both must be 1."
  </p>
  <p>
    "Every puzzle has one solution, and you never need to guess. If you're stuck, "
    <b>"Nudge"</b>" finds a slip, or shows where to look next."
  </p>
}

view PencilWork() {
  <p>
    "A tile's "<b>"notes"</b>" mean that its digit is one of these. A tile with none may be "
    "anything, and notes under a digit don't count."
  </p>
  <p>
    "Press a listed combination to "<b>"strike it out"</b>" of that stretch, and again to restore "
    "it. It still counts while the list is off. A combination "<b>"fades"</b>" when your notes "
    "leave no way to lay it out."
  </p>
  <p>
    <b>"Fill notes"</b>" gives each empty tile that has none the digits that are in a listed, "
    "unstruck combination of both its stretches, and aren't written in either."
  </p>
  <p>
    <b>"Nudge"</b>" first looks for a wrong digit, then for notes that leave out a tile's digit, "
    "and then for a right combination that you've struck. With no slip, it points to a single "
    "note, or else reasons on from your notes and strikes."
  </p>
  <p>
    "Strikes are saved with your notes, and Undo takes back a strike, a fill or a nudge's offer."
  </p>
}

view Keys() {
  <dl class="shortcuts">
    <div><dt>"Move to the next tile"</dt><dd>"Arrows"</dd></div>
    <div><dt>"Write a digit"</dt><dd>"1 to 9"</dd></div>
    <div><dt>"Pencil a digit in or out"</dt><dd>"Shift with 1 to 9"</dd></div>
    <div><dt>"Strike or restore a combination"</dt><dd>"Tab to it, then Enter"</dd></div>
  </dl>
  <shortcuts.Sheet commands={commands}/>
}

view Growth() {
  var growth: Percent = 40

  <svg viewBox="-4800 -2500 9600 5000" role="img" aria-label="Tiles growing where lines cross">
    for at, crossing in crossings key at {
      <polygon class={crossing.tile.shape.name} points={spelled(grown_tile(crossing, @growth))}/>
    }
    for at, ribbon in ribbons key at {
      <polyline
        class="family-{ribbon.family.name}"
        points={spelled(grown_ribbon(ribbon, @growth))}
      />
    }
  </svg>
  <div class="slider">
    "Lines"
    <input type="range" aria-label="From lines to tiles" min="0" max="100" value={edit @growth}/>
    "Tiles"
  </div>
  <p>
    "Five families of parallel lines cross, and a diamond grows at each crossing. The diamonds "
    "lock together into a Penrose tiling, which never repeats however far it goes, and each line "
    "becomes a ribbon. Sliding the lines gives a fresh patch."
  </p>
}
