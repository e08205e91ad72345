// The first screen.
import ../../src/goods
import ./shell { Shell }

view BoardScreen() at "/" in Shell {
  live goods = await Server.goods.list()

  <h1>"The board"</h1>
  if @goods.is_empty() { <p class="empty">"There are no goods yet."</p> }
}
