// The front page. Its search and filters are kept in the address.
import icons { Icon }
import extra/data_table/pagination { Pagination }
import ../../share/statuses { Status, recent_days }
import ../../share/topics { Topic }
import ../../src/board { Filter, StatusCount }
import ../../src/cards { Card }
import ./news { WithNews }
import ./tip_card { TipCard }

view Board(
  edit search: Text = "",
  edit topic: Topic? = none,
  edit status: Status? = none,
  edit page: Int = 1,
) at "/" in WithNews {
  live found = await Server.board.page(
    Filter { search: @search.first_bytes(200), topic: @topic, status: @status },
    @page,
  )
  live is_filtered = not @search.is_blank() or @topic is not none or @status is not none

  <header>
    <hgroup>
      <h1>"What's working now"</h1>
      <p>
        "Ranked by how the last {recent_days} days' flyers fared. Old praise can't keep a tip on top."
      </p>
    </hgroup>
    <a class="button primary" href="/post"><Icon name={icons.plus}/>"Post a tip"</a>
  </header>
  <div class="with-aside">
    <div class="stack">
      <div class="filters" role="search" on.input={@page = 1}>
        <input
          type="search"
          aria-label="Search"
          placeholder="Airline, airport, word"
          value={edit @search}
        />
        <select aria-label="Topic" value={edit @topic}>
          <option value="">"All topics"</option>
          for choice in Topic.all { <option value={choice.name}>{choice.label}</option> }
        </select>
      </div>
      <StatusFilter
        counts={@found.counts}
        chosen={@status}
        on.choose={(@status, @page) = (value, 1)}
      />
      if not @found.cards.is_empty() {
        <ol class="card tips">
          for at, card in @found.cards { <TipCard card={card} rank={@found.first_rank + at}/> }
        </ol>
      } else if @is_filtered {
        <p class="empty">"No tip matches that. " <a href="/">"Show them all"</a></p>
      } else {
        <p class="empty">
          "There are no tips yet. Post the one that you always tell your friends."
        </p>
      }
      if @found.page_count > 1 {
        <Pagination page={@found.page} page_count={@found.page_count} on.change={@page = value}/>
      }
    </div>
    <aside class="stack">
      if not @found.latest_deaths.is_empty() { <LatestDeaths cards={@found.latest_deaths}/> }
      <HowItWorks/>
    </aside>
  </div>
}

view StatusFilter(counts: [StatusCount], chosen: Status?, on.choose: Status?) {
  <div class="statuses">
    <div class="segmented" role="group" aria-label="Status">
      <button aria-pressed={chosen is none} on.click={on.choose(none)}>
        "All " <small>"{counts.sum(it => it.count)}"</small>
      </button>
      for choice in counts {
        <button aria-pressed={chosen == choice.status} on.click={on.choose(choice.status)}>
          "{choice.status.label} " <small>"{choice.count}"</small>
        </button>
      }
    </div>
  </div>
}

view LatestDeaths(cards: [Card]) {
  <div class="dark departed">
    <h2><Icon name={icons.plane_takeoff}/>"Recently departed"</h2>
    <ul>
      for card in cards {
        <li>
          <small>{tip_card.caption(card.summary)}</small>
          <a href="/tips/{card.id}">{card.wording.title}</a>
        </li>
      }
    </ul>
  </div>
}

view HowItWorks() {
  <div class="card explainer">
    <h2>"How the board works"</h2>
    <p>
      "Each member has one voice in the ranking, which is their latest trip. Nine out of ten beats one out of one."
    </p>
    <p>
      "A tip turns on the date that best separates its successes from its failures. It's "
      <strong>"dead"</strong>
      " if that doesn't rest on one member, at least two of its five latest flyers failed, and either at most one of them succeeded or at most one member has reports on the wrong side of that date."
    </p>
    <p>
      "It's "
      <strong>"back"</strong>
      " while its three latest flyers have all succeeded since it turned, one of them in the last {recent_days} days."
    </p>
    <p>
      "A living tip with no such run of three is "
      <strong>"hit or miss"</strong>
      " if its turn doesn't rest on one member, or if at least two of its latest flyers failed and at least one succeeded. Otherwise a turn only puts it "
      <strong>"in doubt"</strong>
      "."
    </p>
  </div>
}
