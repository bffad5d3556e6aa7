// What the panel says about the selected tile: a card for each of its stretches.
import storage
import ../play/hints { combinations_left, combinations_noted }
import ../play/session { session }
import ../sums/clues { Stretch }
import ../sums/digits { Digits, Entry, blank }
import ./welcome { Welcome }

// How a listed combination is drawn, and what a screen reader says after its digits.
table Look | spoken: Str {
  plain    | ""
  faded    | ", ruled out by your notes"
  struck   | ", struck out"
}

live shows_hints = storage.slot("shows-hints", true)

pub view HintCards(game: session) {
  <section class="cards" aria-label="The selected tile's stretches">
    if game.selection.tile is none {
      <Welcome/>
    } else if game.selection.stretches.is_empty() {
      <div class="note">
        <h2>"This tile is blocked"</h2>
        <p>"It takes no digit. Its two ribbons go on beyond it, but any stretch stops here."</p>
      </div>
    } else {
      for at in game.selection.stretches key at { <Card game={game} at={at}/> }
    }
  </section>
}

pub view HintSwitch() {
  <label class="hint-switch">
    <input
      type="checkbox"
      role="switch"
      checked={@shows_hints.value}
      on.change={@shows_hints.set(checked)}
    />
    "List the combinations that remain"
  </label>
}

view Card(game: session, at: Int) {
  live stretch = game.puzzle.clues.stretches[at]
  live placed = @stretch.pick(game.work.entries).filter(entry => entry != blank)
  live combinations = combinations_left(at, game.puzzle.clues, game.work.entries)
  live unfaded = combinations_noted(at, game.puzzle.clues, game.work.entries, game.notes)

  fn look_of(set: Digits) -> Look {
    if game.work.sheet.strikes.at(at).has(set) { return :struck }
    if @unfaded.has(set) { :plain } else { :faded }
  }

  <article class="stretch family-{@stretch.family.name}">
    <header>
      <StretchName stretch={@stretch}/>
      <span class="progress">
        match game.standings[at] {
          :met => "Complete"
          :broken => <strong>"Can't be made"</strong>
          :open => {
            empty_count = @stretch.tiles.size - @placed.size
            "{@stretch.total - @placed.sum()} to go in {empty_count.with_noun("tile", "tiles")}"
          }
        }
      </span>
    </header>
    if not @shows_hints.value { return }
    if @combinations.is_empty() {
      <p class="no-combination">"No combination fits the digits in and across this stretch."</p>
    } else {
      <ul class="combinations" aria-label="Combinations that remain">
        for set in @combinations key set.bits {
          <li>
            <Combination
              set={set}
              placed={@placed}
              look={look_of(set)}
              on.press={game.strike(at, set)}
            />
          </li>
        }
      </ul>
    }
  </article>
}

view Combination(set: Digits, placed: [Entry], look: Look, on.press) {
  live spelled = set.list().map(digit => "{digit}").join(" ")

  <button
    class="plain combination"
    class.faded={look == :faded}
    class.struck={look == :struck}
    aria-label="{@spelled}{look.spoken}"
    aria-pressed={look == :struck}
    on.click={on.press()}
  >
    for digit in set.list() key digit {
      <span class.placed={placed.any(entry => entry == digit)}>"{digit}"</span>
    }
  </button>
}

// A total as it looks on the board, and then the stretch's color and length in words.
pub view StretchName(stretch: Stretch) {
  <span class="stretch-name family-{stretch.family.name}">
    <b>"{stretch.total}"</b>" in {stretch.tiles.size}, {stretch.family.name}"
  </span>
}
