// The frame around the screens that need an account.
import avatar { Avatar }
import icons { Icon }
import router
import ../../share/name { Name }
import ../../src/account
import ../../src/swaps
import ./layout { Layout }

pub view Shell(children: view()) in Layout {
  live name = await Server.account.my_name()
  live to_do = await Server.swaps.to_do_count()
  live is_steward = await Server.account.is_steward()

  // Keeps every screen up to date with what the rest of the crew are doing.
  task live { await Server.follow_changes() }

  <div class="shell">
    <header>
      <a class="brand" href="/" aria-label="What Chocolate Goes For">
        <img src="/icon.svg" alt=""/><span>"What Chocolate Goes For"</span>
      </a>
      <nav>
        <a href="/" aria-current={current(["", "offers"])}><Icon name={icons.pin}/>"Board"</a>
        <a href="/swaps" aria-current={current(["swaps"])}>
          <Icon name={icons.handshake}/>
          "My swaps"
          if @to_do > 0 { <span class="to-do">"{@to_do}"</span> }
        </a>
        <a href="/rates" aria-current={current(["rates"])}>
          <Icon name={icons.chart_line}/>"Rates"
        </a>
        <a href="/ledger" aria-current={current(["ledger"])}>
          <Icon name={icons.book_open}/>"Ledger"
        </a>
        if @is_steward {
          <a href="/goods" aria-current={current(["goods"])}><Icon name={icons.package}/>"Goods"</a>
          <a href="/people" aria-current={current(["people"])}>
            <Icon name={icons.users}/>"People"
          </a>
        }
      </nav>
      <a class="me" href="/account" aria-label="Your account">
        <Avatar name={@name}/>
        <span class="wide-only">{Name(@name)}</span>
      </a>
    </header>
    <main class="flow">children()</main>
  </div>
}

// Marks a link as the current one if the address begins with one of these sections.
fn current(sections: [Str]) -> Literal? {
  segments = router.segments()
  if sections.has(segments.first() else "") { "page" } else { none }
}
