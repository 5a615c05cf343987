// The first screen, which begins with whatever is waiting for the user.
import icons { Icon }
import locale
import ../../src/account { Me }
import ../../src/building
import ../../src/overview { Card, Pile }
import ../../src/people
import ./diagram { Thumbnail }
import ./layout { Shell, StatusBadge }
import ./words

view HomeScreen() at "/" in Shell {
  live me = await Server.account.me()
  live cards = await Server.overview.cards()

  <header>
    <hgroup>
      <h1>"Hello, {@me.name}"</h1>
      <p>{whereabouts(@me)}</p>
    </hgroup>
    if @me.home is not none {
      <a class="button primary" href="/ask">"Ask for an exception"</a>
    }
  </header>
  if @me.is_manager { <ManagerHints/> }
  if @cards.is_empty() { <NothingYet me={@me}/> }
  for pile in Pile.all if @cards.any(card => card.pile == pile) {
    <div class="pile pile-{pile.name}">
      <h2>{heading(pile)}</h2>
      <ul>
        for card in @cards.filter(it => it.pile == pile) key card.summary.id {
          <RequestCard card={card}/>
        }
      </ul>
    </div>
  }
}

table heading(pile: Pile) -> Str {
  :to_answer      => "Waiting for your answer"
  :to_issue       => "Ready for you to issue"
  :mine           => "Your requests"
  :next_door      => "Next door"
  :ending_soon    => "Trials that end soon"
  :with_neighbors => "Still with the neighbors"
}

fn whereabouts(me: Me) -> Text {
  if me.home is some(label) { return "You live in {label}." }
  if me.is_manager { "You manage the building." } else { "Your account is ready." }
}

view RequestCard(card: Card) {
  live summary = card.summary

  <li>
    <a class="card request-card" href="/requests/{@summary.id}" aria-label={@summary.subject.title}>
      <Thumbnail tiles={card.diagram}/>
      <div>
        <h3>{@summary.subject.title}</h3>
        <p class="muted">
          <Icon name={words.topic(@summary.subject.topic).icon}/>
          "{@summary.apartment} · {@summary.asked_by} · {locale.date(@summary.asked_on)}"
        </p>
        <StatusBadge status={@summary.status}/>
      </div>
    </a>
  </li>
}

view NothingYet(me: Me) {
  <div class="empty">
    if me.home is none and not me.is_manager {
      <Icon name={icons.key_round}/>
      <p>
        "Tell the manager which apartment is yours. This page opens up once they've moved you in."
      </p>
    } else {
      <Icon name={icons.coffee}/>
      <p>"Nothing is waiting for you. Requests will show here when they need you."</p>
    }
  </div>
}

// What a manager has still to set up.
view ManagerHints() {
  live doors = Server.building.doors()
  live settings = Server.building.settings()
  live everyone = Server.people.list()
  live unhoused = (@everyone else []).filter(person => {
    person.role is :resident and person.home is none and not person.is_disabled
  })

  if @settings?.zone == "UTC" and locale.zone_name() != "UTC" {
    <p class="alert">
      <span>
        "Trials end at midnight UTC. Set the time zone in the "
        <a href="/building">"building's settings"</a>
        "."
      </span>
    </p>
  }
  if @doors is some(all) and all.is_empty() {
    <p class="alert primary">
      <span>
        "The building has no apartments yet. " <a href="/building">"Lay out the floors"</a>
      </span>
    </p>
  } else if not @unhoused.is_empty() {
    <p class="alert warning">
      <span>
        "{@unhoused.size.with_noun("person has", "people have")} an account but no apartment. "
        <a href="/people">"See who"</a>
      </span>
    </p>
  }
}
