// A member's saved tips, with the dead ones flagged at the top.
import icons { Icon }
import ../../src/cards { Card }
import ../../src/saved
import ./news { WithNews }
import ./tip_card { TipCard }

view SavedScreen() at "/saved" in WithNews {
  live listed = await Server.saved.list()
  live dead = @listed.cards.filter(card => card.summary.status is :dead)
  live living = @listed.cards.filter(card => card.summary.status is not :dead)

  <title>"Saved tips"</title>
  <hgroup>
    <h1>"Saved tips"</h1>
    <p>"Check here before you fly. Nobody else can see this list."</p>
  </hgroup>
  if @listed.cards.is_empty() and @listed.taken_down.is_empty() {
    <p class="empty">
      "Save the tips that you're counting on, and we'll tell you if one stops working, and if it works again."
    </p>
  }
  if not @dead.is_empty() {
    <h2 class="flagged">
      <Icon name={icons.triangle_alert}/>
      "{@dead.size.with_noun("tip has", "tips have")} stopped working"
    </h2>
    <Cards cards={@dead} class="died"/>
  }
  if not @living.is_empty() {
    <h2>"Still standing"</h2>
    <Cards cards={@living} class="living"/>
  }
  if not @listed.taken_down.is_empty() {
    <h2>"Taken off the board"</h2>
    <ul class="list gone">
      for tip in @listed.taken_down {
        <li>
          <p>{tip.title}</p>
          <button
            class="ghost small"
            aria-label="Forget {tip.title}"
            on.click={await Server.saved.set(tip.id, false)}
          >
            "Forget it"
          </button>
        </li>
      }
    </ul>
  }
}

view Cards(cards: [Card], ...ul) {
  <ul class="card tips" ...>
    for card in cards { <TipCard card={card}/> }
  </ul>
}
