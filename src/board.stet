// The front page, which ranks tips by their recent success.
import text_search
import time
import server/backend { Now, User }
import ../share/statuses { Status }
import ../share/topics { Topic }
import ./access
import ./cards { Card }
import ./ranking { Entry, Standing }
import ./rows { Wording }
import ./state { State }

pub type Search = Text where it.size <= 200, "That's too long to search for."

pub data Filter { search: Search = "", topic: Topic? = none, status: Status? = none }

// How many tips would be listed if this status were chosen.
pub data StatusCount { key status: Status, count: Int }

pub data BoardPage {
  cards: List<Card>,
  first_rank: Int,
  page: Size,
  page_count: Size,
  counts: List<StatusCount>,
  latest_deaths: List<Card>,
}

const page_size = 20
const deaths_shown = 4

export query page(user: User, db: State, now: Now, filter: Filter, number: Int) -> BoardPage {
  claim if succeeds {
    every card in result.cards { card.summary.tells(db.verdict_on(card.id)) }
  }

  // The cards are in the order that their own reports give.
  spec day = time.date(now).day_number()
  claim if succeeds {
    every upper in 0..result.cards.size {
      every lower in upper..result.cards.size {
        not is_better(db, result.cards[lower].id, result.cards[upper].id, day)
      }
    }
  }

  // With no filter, a tip is only left off the front page if that's full, and it beats none there.
  claim if succeeds and filter == Filter {} and number == 1 {
    every id: Text {
      if db.is_on_board(id) and not result.cards.any(card => card.id == id) {
        result.cards.size == 20
          and every card in result.cards { not is_better(db, id, card.id, day) }
      }
    }
  }

  today = time.date(now)
  found = entries_for(db, user, filter, today)
  ranked = ranking.in_order(
    found.filter(entry => filter.status is none or filter.status == entry.standing.status())
  )

  prove every upper in 0..ranked.size {
    every lower in upper..ranked.size {
      not is_better(db, ranked[lower].tip_id, ranked[upper].tip_id, day)
    }
  }

  prove if filter == Filter {} {
    every id: Text {
      if db.is_on_board(id) { ranked.any(entry => entry.tip_id == id) }
    }
  }

  page_count = max(ranked.size.ceil_div(page_size), 1)
  shown_page = number.clamp(1, page_count)
  skipped = (shown_page - 1) * page_size
  BoardPage {
    cards: cards_for(db, user, ranked[skipped..min(skipped + page_size, ranked.size)], today),
    first_rank: skipped + 1,
    page: shown_page,
    page_count,
    counts: Status.all.map(status => StatusCount {
      status,
      count: found.count(entry => entry.standing.status() == status),
    }),
    latest_deaths: cards_for(db, user, latest_deaths(found), today),
  }
}

spec fn is_better(db: State, id: Str, other_id: Str, today: time.DayNumber) -> Bool {
  opaque
  ranking.outranks(Standing(db.trips(id), today), Standing(db.trips(other_id), today))
}

fn entries_for(db: State, user: User, filter: Filter, today: time.Date) -> List<Entry> {
  claim every entry in result {
    db.is_on_board(entry.tip_id)
      and entry.standing == Standing(db.trips(entry.tip_id), today.day_number())
  }

  claim if filter == Filter {} {
    every id: Text {
      if db.is_on_board(id) { result.any(entry => entry.tip_id == id) }
    }
  }

  on_board = access.tips_on_board(db, user)
  prove every id: Text {
    if db.is_on_board(id) { on_board.any(it => it.0 == id) }
  }

  found = on_board.filter(((_, tip)) => filter.finds(tip.wording))
  prove if filter == Filter {} {
    found.size == on_board.size and every row in on_board { found.any(it => it.0 == row.0) }
  }

  found.map(((tip_id, _)) => Entry {
    tip_id,
    standing: Standing(db.trips(tip_id), today.day_number()),
  })
}

// Each word may be found in a different part of the tip.
fn Filter.finds(self, wording: Wording) -> Bool {
  if @topic is some(topic) and topic != wording.topic { return false }
  if @search.is_blank() { return true }
  Wording { title, details, topic, airline, airport } = wording
  text = text_search.fold("{title} {details} {topic.label} {airline else ""} {airport else ""}")
  text_search.fold(@search).words().all(word => text.contains(word))
}

fn latest_deaths(entries: [Entry]) -> List<Entry> {
  var dead = entries.filter(entry => entry.standing.status() is :dead)
  dead.sort_by(entry => -Int(entry.standing.verdict.turning_point() else 0))
  dead.truncate(deaths_shown)
  dead
}

fn cards_for(db: State, user: User, entries: [Entry], today: time.Date) -> List<Card> {
  claim if succeeds {
    result.size == entries.size and every i in 0..entries.size { result[i].id == entries[i].tip_id }
  }

  claim if succeeds {
    every card in result { card.summary.tells(db.verdict_on(card.id)) }
  }

  saved = access.saved_list(db, user).tips
  entries.map(entry => {
    id = entry.tip_id
    Card(db, id, access.tip(db, user, id), today, is_saved: saved.has(id))
  })
}
