// A member's saved tips, with the dead ones flagged at the top.
import icons { Icon }
import ../../src/cards { Card }
import ../../src/saved
import ../../src/warnings
import ./layout { Shell }
import ./tip_card { TipCard }
import ./warning_list { WarningList }

view SavedScreen() at "/saved" in Shell {
  live cards = await Server.saved.list()
  live warnings = await Server.warnings.list()
  live dead = @cards.filter(card => card.summary.status is :dead)
  live living = @cards.filter(card => card.summary.status is not :dead)

  <title>"Saved tips"</title>
  <WarningList warnings={@warnings}/>
  <hgroup>
    <h1>"Saved tips"</h1>
    <p>"Check here before you fly. Nobody else can see this list."</p>
  </hgroup>
  if @cards.is_empty() {
    <p class="empty">
      "Save the tips that you're counting on, and we'll warn you if one stops working."
    </p>
  }
  if not @dead.is_empty() {
    <h2 class="flagged">
      <Icon name={icons.triangle_alert}/>
      "{@dead.size.with_noun("tip has", "tips have")} stopped working"
    </h2>
    <Cards cards={@dead} class="died"/>
  }
  if not @living.is_empty() {
    <h2>"Still standing"</h2>
    <Cards cards={@living} class="living"/>
  }
}

view Cards(cards: [Card], ...ul) {
  <ul class="card tips" ...>
    for card in cards { <TipCard card={card}/> }
  </ul>
}
