// Which screens each role is offered. The server decides what they may really see.
import icons { Icon }
import router
import ../../src/account { Me }
import ./layout { Shell }

view Home() at "/" in Shell {
  live me = await Server.account.me()

  task go_on {
    match @me.role {
      :resident => router.replace("/visits")
      :volunteer => router.replace("/rounds")
      :coordinator => router.replace("/board")
    }
  }

  <main></main>
}

// A resident has only one screen, so they get none of this.
pub view Navigation(me: Me) {
  <nav aria-label="Main">
    if me.role is :coordinator {
      <Link to="board"><Icon name={icons.calendar_range}/>"Board"</Link>
    }
    <Link to="rounds"><Icon name={icons.footprints}/>"Rounds"</Link>
    <Link to="residents"><Icon name={icons.house}/>"Residents"</Link>
    <Link to="away"><Icon name={icons.luggage}/>"Time away"</Link>
    if me.role is :coordinator {
      <Link to="people"><Icon name={icons.key_round}/>"Accounts"</Link>
    }
    if me.has_own_door {
      <Link to="visits"><Icon name={icons.door_open}/>"My door"</Link>
    }
  </nav>
}

view Link(to: Text, children: view()) {
  <a href="/{to}" aria-current={if router.segments().first() == to { "page" }}>
    children()
  </a>
}
