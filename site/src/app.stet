// The page. Each screen is a view with an address. To add one, write it in a file of its own and
// import that file here.
import calls { CallError }
import site
import ../../src/haggles
import ../../src/requests
import ../../src/trades
import ./layout { Layout }
import ./account_screen
import ./board_screen
import ./goods_screen
import ./ledger_screen
import ./offer_buttons { confirm_trade }
import ./offer_screen
import ./pair_screen
import ./people_screen
import ./rates_screen
import ./request_card { confirm_change }
import ./reset_screens
import ./sign_in { SignInForm }
import ./swaps_screen
import ./trade_screen

// On any screen, the page only accepts the amounts that the person has just said yes to.
claim before Server.haggles.accept(seen) {
  any confirm_trade(_, amounts, _) returned true { seen.value.standing == amounts }
}

claim before Server.trades.accept_offer(id) {
  any confirm_trade(offer, amounts, _) returned true { offer.id == id and offer.amounts == amounts }
}

// Nor does it agree to a change to a trade without asking about that very change.
claim before Server.requests.agree(seen) {
  any confirm_change(_, change) returned true { seen.value.change == change }
}

const config = site.Config {}

// This takes a screen's place if there's no such address, or if a query that the screen awaits is
// refused.
view ErrorPage(error: CallError) at else in Layout {
  // If a session has just ended, the layout is already offering a sign-in.
  if error.kind is :signed_out and not Server.session_ended {
    <main class="night"><SignInForm/></main>
  } else {
    <main class="flow narrow">
      <h1>{error.message}</h1>
      <a href="/">"Go to the board"</a>
    </main>
  }
}
