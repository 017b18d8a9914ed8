import icons { Icon }
import ../rules/hiker { Hiker }
import ./game
import ./words

// The notebook of the hiker who is being followed, with the latest meeting first.
pub view NotebookCard(hiker: Hiker, on.close) {
  meetings = hiker.notebook.total.with_noun("meeting", "meetings")

  <section class="panel notebook" aria-label="Notebook">
    <header>
      <hgroup>
        <h2>{words.name_of(hiker.id)}</h2>
        <p>"{words.describe_role(hiker.role)}, with {meetings} here"</p>
      </hgroup>
      <button class="ghost icon small" aria-label="Stop following" on.click={on.close()}>
        <Icon name={icons.x}/>
      </button>
    </header>
    <ol>
      for index, entry in hiker.notebook.recent.reversed() key index {
        <li>
          <b class="side-tag side-{entry.side.name}">{entry.side.name}</b>
          <span>{words.describe_entry(entry, hiker.id)}</span>
        </li>
      }
    </ol>
    <p class="odds">{words.describe_odds(hiker.notebook)}</p>
    if hiker.tour() is some(tour) { <SendHomeButton tour={tour}/> }
  </section>
}

view SendHomeButton(tour: Int) {
  <button
    class="small send-home"
    disabled={not game.world.can_send_home(tour)}
    on.click={game.send_home(tour)}
  >
    if game.world.is_sent_home(tour) { "Going home" } else { "Send this tour home" }
  </button>
}
